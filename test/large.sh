#!/bin/sh
# Runs a studio's stream of 6 MB a second through a burst of 1,000 pauses.
. "$(dirname "$0")/checks.sh"

run 0 --rate 192000 --channels 8 --format f32 --buffer 2s --watch 3s --pause 1000x1ms/3ms \
  cat /dev/zero
has out '^1000x1ms/3ms +1000 x .* ok$'
