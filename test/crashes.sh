#!/bin/sh
# Checks that the built program, $PROGRAM, reports a real engine's crash, and nothing else as one.
. "$(dirname "$0")/checks.sh"

# The run is over before the pipe has been played out.
run 1 --pipe --find pause --brief --step 20ms --repeat 1 --lead 30ms --watch 500ms \
  -p 20ms python3 "$faulty" late
prints '20ms: no pause found, 20ms gave ENDED EARLY'

# This one exits with 0 during the watch.
run 0 --pipe --lead 30ms --watch 500ms -p 20ms head -c 200000 /dev/zero
