#!/bin/sh
# Runs the built program, $PROGRAM, on real engines that it could easily misjudge.
. "$(dirname "$0")/checks.sh"

run 3 --watch 300ms -p 20ms python3 "$silence" reseeded
has out 'at frame 0 .* before any pause'

# This difference is waiting in the pipe at the pause.
run 3 --pipe --lead 50ms --watch 500ms -p 20ms python3 "$silence" drifting
has out 'at frame 14400 .* before any pause'

run 1 --repeat 3 --lead 30ms --watch 200ms -p 20ms python3 "$silence" unlucky
has out '^5 runs: 4 ok, 1 ENDED EARLY$'

# The runs that were made are reported, though the next one can't begin.
run 1 --watch 300ms -p 20ms -p 30ms python3 "$silence" locking
has out '^20ms .* ENDED EARLY$'
has out '^3 runs: 2 ok, 1 ENDED EARLY; 1 pattern not tried$'
has err '30ms.* before it had filled the buffer, with exit code 1$'

run 2 --watch 300ms -p 20ms -p 30ms python3 "$silence" limited
has out '^3 runs: 3 ok; 1 pattern not tried$'
has err '30ms'

# A pattern that wasn't tried outranks a run that's UNCHECKED.
mute='echo >> runs; [ $(wc -l < runs) -le 3 ] || exec sleep 60; exec cat /dev/urandom'
run 2 --startup 500ms --buffer 500ms --watch 100ms -p 20ms -p 2x5ms/5ms -p 40ms sh -c "$mute"
has out '^3 runs: 2 ok, 1 UNCHECKED; 2 patterns not tried$'
has err "2x5ms/5ms.* hadn't filled the buffer after 1s$"

# With no --watch, neither the buffer nor the link outlasts the run. This pipe holds over 2 s.
run 1 -b 1s --lead 20ms -p 20ms python3 "$silence" hanging
has out '^20ms .* DROPOUT, ENDED EARLY$'
run 1 --pipe -r 16000 -c 1 -b 300ms --lead 20ms -p 20ms python3 "$silence" hanging
has out '^20ms .* DROPOUT, ENDED EARLY$'

# A --watch that's given is used as it is.
run 0 -b 1s --lead 20ms --watch 300ms -p 20ms python3 "$silence" hanging

# There's no report if the sound is shorter than a run.
run 2 -b 400ms -p 20ms head -c 130000 /dev/zero
is_empty out
has err 'but the test needs'
