#!/bin/sh
# Checks that the built program, $PROGRAM, judges an engine by its own writing, and not by its link.
. "$(dirname "$0")/checks.sh"

# Each of these links holds more than the buffer.
run 0 -r 8000 -c 1 --watch 500ms -p 5x25ms/100ms cat /dev/zero
run 0 --pipe --watch 600ms -p 5x25ms/100ms python3 "$silence" eager block=192

run 3 --pipe --watch 600ms -p 50ms python3 "$silence" drowsy
has out 'Unchecked: the link carried it'
run 3 --pipe --lead 700ms --watch 600ms -p 6x50ms/1ms python3 "$silence" sluggish
has out 'Unchecked: the link carried it'

# What's taken from the link at each freeze keeps its place in the tone.
run 0 --pipe -b 600ms --watch 400ms -p 20x5ms/10ms python3 "$tone" eager

# This engine stalls soon after the pause, once it has filled the link again.
run 3 --pipe --find pause --brief --step 20ms --repeat 1 -p 20ms \
  python3 "$silence" napping seconds=0.3
prints '20ms: no pause found, 20ms gave UNCHECKED'

# A pipe makes room a page at a time, so this one waits for longer than the buffer lasts.
run 0 --pipe -r 22050 -c 1 -b 70ms --lead 30ms --watch 1800ms -p 10ms cat /dev/zero
