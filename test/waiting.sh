#!/bin/sh
# Checks that the built program, $PROGRAM, doesn't take a real engine's wait for room for a stall.
. "$(dirname "$0")/checks.sh"

# At this rate, either link keeps an engine waiting for longer than the buffer lasts.
slowly='-r 8000 -c 1 -b 150ms --lead 30ms -p 10ms'
for option in writer=write writer=select writer=retry writer=send block=1000000; do
  run 0 $slowly --watch 700ms python3 "$silence" eager $option
done

# The pipe outlasts this watch, and that has to be the only doubt.
has_waited() {
  run 3 --pipe $slowly --watch 700ms "$@"
  [ "$(grep -c Unchecked: out)" = 1 ] || { cat out; exit 1; }
  has out 'Unchecked: no more was read'
}

for option in writer=select writer=retry block=1000000; do
  has_waited python3 "$silence" eager $option
done

# Each of this one's writers soon exits.
has_waited sh -c 'while :; do head -c 5000 /dev/zero; done'
