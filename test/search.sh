#!/bin/sh
# Has the built program, $PROGRAM, search for the limits of real engines.
. "$(dirname "$0")/checks.sh"

# With no -p, the pattern is one pause as long as the buffer. Each value has three runs.
run 0 --find pause --step 150ms -b 400ms --lead 30ms --watch 100ms cat /dev/zero
has out '^400ms +300ms .* ok$'
has out '^400ms: longest pause 300ms, the end of the range$'
has out '^8 runs: 8 ok$'
has err '^stutter: 400ms, pause 150ms, repeat 3: ok$'

run 3 --find pause -b 400ms --lead 30ms --watch 100ms -p 20ms cat /dev/urandom
has out '^20ms: no pause found, 1ms gave UNCHECKED$'
