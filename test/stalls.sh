#!/bin/sh
# Checks that the built program, $PROGRAM, finds a real engine's stall behind any link.
. "$(dirname "$0")/checks.sh"

carried() {
  run 3 -b 200ms -p 20ms "$@"
  has out 'Unchecked: the link carried it'
}

# However it's spent.
for by in sleep spin poll log; do
  carried --pipe -r 24000 --lead 30ms --watch 900ms \
    python3 "$silence" stalling at=0.2 seconds=0.4 by=$by
done

# Before the pause, and at the end of the watch.
carried --pipe --lead 700ms --watch 400ms python3 "$silence" stalling at=0.1 seconds=0.3
carried --pipe -r 24000 --lead 30ms --watch 900ms python3 "$silence" stalling at=0.5 seconds=60

# Behind the default link, and behind links that the engine has enlarged.
carried -r 4000 -c 1 --lead 30ms --watch 1200ms \
  python3 "$silence" stalling block=640 at=0.2 seconds=0.25
carried --pipe --lead 30ms --watch 500ms -p 20x1ms/1ms \
  python3 "$silence" stalling link=1048576 at=0.1 seconds=60
has out '^4 runs: 2 ok, 2 UNCHECKED$'
carried --lead 30ms --watch 900ms -p 60x1ms/1ms \
  python3 "$silence" stalling link=200000 at=0.1 seconds=0.3
has out '^20ms .* UNCHECKED$'

# Behind a wrapper, and beside a process that's waiting for room in some other pipe.
carried --pipe -r 24000 --lead 30ms --watch 900ms \
  sh -c 'yes | timeout 60 python3 "$0" stalling at=0.2 seconds=0.4; true' "$silence"
