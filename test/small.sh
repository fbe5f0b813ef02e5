#!/bin/sh
# Checks that the built program, $PROGRAM, doesn't let its default link's dropouts be blamed on an
# engine that makes small writes.
. "$(dirname "$0")/checks.sh"

advice='writes are too small for the link.*try --pipe'

# Whether this passes depends on the machine.
"$PROGRAM" --watch 200ms --repeat 5 -p 10x40ms/4ms dd if=/dev/zero bs=2 > out 2> err \
  || has err "$advice"
