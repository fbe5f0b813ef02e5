#!/bin/sh
# Runs the built program, $PROGRAM, on real engines that can't keep up, or seem not to.
. "$(dirname "$0")/checks.sh"

run 3 --find buffer --brief --step 100ms --repeat 1 -b 200ms -p 20ms python3 "$silence" slow
prints '20ms: no buffer found, 200ms gave UNCHECKED'
has err 'slower than playback'

# This one keeps up, though it never makes up for a pause.
run 0 -b 200ms -p 60ms python3 "$silence" losing
has out '^60ms .* not full .* ok$'
