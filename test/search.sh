#!/bin/sh
# Has the built program, $PROGRAM, search for the smallest buffers and longest pauses of real engines.
. "$(dirname "$0")/checks.sh"

# With no -p, the pattern is one pause as long as the buffer. Each value has three runs.
run 0 --find pause --step 150ms -b 400ms --lead 30ms --watch 100ms cat /dev/zero
has out '^400ms +300ms .* ok$'
has out '^400ms: longest pause 300ms, the end of the range$'
has out '^8 runs: 8 ok$'
has err '^stutter: 400ms, pause 150ms, repeat 3: ok$'

run 3 --find pause -b 400ms --lead 30ms --watch 100ms -p 20ms cat /dev/urandom
has out '^20ms: no pause found, 1ms gave UNCHECKED$'

run 3 --find pause --brief --step 100ms --repeat 1 -b 400ms --lead 30ms --watch 100ms \
  cat /dev/urandom
prints '400ms: no pause found, 100ms gave UNCHECKED'

run 2 --find buffer cat /dev/zero
is_empty out
has err 'needs a --pause'

# An answer's frames go by the stream's rate, whatever their size.
run 0 -r 44100 -c 6 -f s24 --find buffer --brief --step 200ms --repeat 1 -b 600ms --lead 30ms \
  --watch 100ms -p 250ms cat /dev/zero
prints '250ms: smallest buffer 400ms (17640 frames), 200ms gave DROPOUT'

run 1 --find buffer --brief --step 80ms --repeat 1 -b 320ms --lead 30ms --watch 100ms \
  -p 2x120ms/60ms -p 400ms cat /dev/zero
prints '2x120ms/60ms: smallest buffer 160ms (7680 frames), 80ms gave DROPOUT' \
  '400ms: no buffer found, 320ms gave DROPOUT'

run 0 --find pause --brief --step 100ms -b 150ms --lead 30ms --watch 100ms \
  -p 350ms -p 2x100ms/50ms cat /dev/zero
prints '350ms: longest pause 100ms, 200ms gave DROPOUT' \
  '2x100ms/50ms: longest pause 100ms, the end of the range'

# The link carries the smallest of these buffers, which is no pass.
run 0 --find buffer --brief --step 200ms --repeat 1 --pipe -b 600ms --lead 100ms --watch 500ms \
  -p 50ms python3 "$silence" drowsy
prints '50ms: smallest buffer 400ms (19200 frames), 200ms gave UNCHECKED'

run 1 --find pause --brief --step 100ms --repeat 1 -b 400ms --lead 30ms --watch 150ms \
  -p 300ms python3 "$silence" forgetful
prints '300ms: longest pause 100ms, 200ms gave CHANGED DATA'
has err 'CHANGED DATA'

run 1 --find buffer --brief --step 200ms --repeat 1 -b 200ms --lead 30ms --watch 200ms \
  -p 300ms python3 "$silence" forgetful
prints '300ms: no buffer found, 200ms gave DROPOUT, CHANGED DATA'

run 0 --find buffer --brief --step 160ms --repeat 2 -b 480ms --lead 30ms --watch 350ms \
  -p 40ms python3 "$silence" moody
prints '40ms: smallest buffer 320ms (15360 frames), 160ms gave DROPOUT'

run 2 --find pause --brief --step 50ms -b 125ms --lead 30ms --watch 150ms \
  -p 200ms python3 "$silence" limited
is_empty out
has err "couldn't try .?200ms"

# A crash before the buffer has filled is a run that couldn't begin, and not ENDED EARLY.
run 2 --find pause --brief --step 20ms --repeat 1 -b 400ms --lead 30ms --watch 100ms -p 20ms \
  sh -c 'echo >> runs; [ $(wc -l < runs) -le 2 ] || kill -KILL $$; exec cat /dev/zero'
is_empty out
has err "couldn't try 20ms: .* with signal 9$"

# Each search has an answer, so only standard error can say what the fault was.
run 1 --find pause --brief --step 10ms --repeat 1 -b 200ms --lead 30ms --watch 500ms \
  -p 10ms python3 "$silence" cold
prints '10ms: longest pause 10ms, the end of the range'
has err 'an undisturbed run had a DROPOUT'

# It's the same if the gap comes between two of the engine's processes.
run 1 --find pause --brief --step 10ms --repeat 1 -b 200ms --lead 30ms --watch 700ms -p 10ms \
  sh -c '[ -e runs ] || { : > runs; head -c 48000 /dev/zero; sleep 0.5; }; exec cat /dev/zero'
prints '10ms: longest pause 10ms, the end of the range'
has err 'an undisturbed run had a DROPOUT'
