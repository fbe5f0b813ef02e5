#!/bin/sh
# Checks that the built program, $PROGRAM, reports a real engine's crash, and nothing else as one.
. "$(dirname "$0")/checks.sh"

# The run is over before the pipe has been played out.
run 1 --pipe --find pause --brief --step 20ms --repeat 1 --lead 30ms --watch 500ms \
  -p 20ms python3 "$silence" late
prints '20ms: no pause found, 20ms gave ENDED EARLY'

# This one exits with 0 during the watch.
run 0 --pipe --lead 30ms --watch 500ms -p 20ms head -c 200000 /dev/zero

# However it dies once the link is full again, and whichever link outlasts the watch.
for link in --pipe '-r 4000 -c 1'; do
  for death in 'os._exit(3):exit code 3' 'signal.raise_signal(9):signal 9' \
      'signal.raise_signal(15):signal 15'; do
    run 1 $link -b 400ms --lead 30ms --watch 250ms -p 20ms \
      python3 "$silence" scripted code="${death%:*}"
    has out "Ended early: .* ${death#*:}\b"
  done
done

# The next pause finds it dead.
run 1 --pipe -b 400ms --lead 30ms --watch 50ms -p 2x20ms/200ms \
  python3 "$silence" scripted code='os._exit(3)'
has out '^2x20ms/200ms .*[0-9]  ENDED EARLY$'

# The undisturbed runs take 4.2 s, and the limit cuts this one short.
run 1 --limit 5.7s --pipe -r 8000 -c 1 -b 400ms --lead 30ms --watch 2s -p 20ms \
  python3 "$silence" scripted code='os._exit(3)'
has out '^3 runs: 2 ok, 1 ENDED EARLY; 1 pattern not tried; out of time$'

# It's no crash if the test's own SIGTERM sets it off, or if only the main thread ends.
loses_main_thread='
import ctypes, threading
threading.Thread(target=eager).start()
ctypes.CDLL(None).pthread_exit(None)
'
for survival in 'signal.signal(15, lambda *_: os._exit(3))' \
    'signal.signal(15, lambda *_: signal.raise_signal(9))' "$loses_main_thread"; do
  run 0 -b 400ms --lead 30ms --watch 250ms -p 20ms python3 "$silence" scripted code="$survival"
done

# The process that makes the sound dies, and a helper keeps the output open.
run 1 --find pause --brief --step 150ms --repeat 1 -b 400ms --lead 30ms --watch 1200ms \
  -p 300ms sh -c 'sleep 20 & python3 "$0" impatient; wait' "$silence"
prints '300ms: longest pause 150ms, 300ms gave DROPOUT, ENDED EARLY'

# This one's sound comes back.
run 0 --find buffer --brief --step 400ms --repeat 1 -b 800ms --lead 30ms --watch 1s \
  -p 20ms python3 "$silence" napping seconds=0.6
prints '20ms: smallest buffer 800ms (38400 frames), 400ms gave DROPOUT'
