#!/bin/sh
# Runs a studio's stream of 6 MB a second through a burst of 1,000 pauses.
set -eu

code=0
"$PROGRAM" --rate 192000 --channels 8 --format f32 --buffer 2s --watch 3s --pause 1000x1ms/3ms \
  cat /dev/zero > out || code=$?
cat out
[ "$code" = 0 ]
grep -qE '^1000x1ms/3ms +1000 x .* ok$' out
