#!/bin/sh
# Runs the built program, $PROGRAM, on real engines. The buffer is long and the pauses are far from
# its length, so that a busy machine doesn't change a verdict.
. "$(dirname "$0")/checks.sh"

roomy='--buffer 600ms --lead 50ms --watch 400ms'

run 0 $roomy -p 50ms -p 3x20ms/20ms cat /dev/zero
has out '^Link +about [0-9]{2}\.[0-9] ms'
has out '^3x20ms/20ms +3 x .* ok$'
has out '^4 runs: 4 ok$'

run 1 $roomy -p 50ms -p 900ms python3 "$tone" paced
has out '^50ms .* ok$'
has out '^900ms .* DROPOUT$'
# The pause makes the first dropout. On a busy machine, the nearly empty buffer may have another.
awk '$1 == "Dropout:" { is_long = $2 >= 299; exit } END { exit !is_long }' out
awk '$1 == "900ms" && NF > 1 { exit !($2 >= 900 && $4 >= $2 - 0.2) }' out

# The buffer outlasts each of these pauses, but not all of them.
run 1 $roomy -p 6x200ms/1ms python3 "$tone" sluggish
has out '^6x200ms/1ms .* DROPOUT$'

# The samples only change if the engine was really frozen, and here it isn't the first process.
run 1 $roomy -p 250ms sh -c 'python3 "$0" skipping | cat' "$tone"
has out '^250ms .*[0-9]  CHANGED DATA$'

run 1 $roomy -p 50ms python3 "$tone" fragile
has out 'Ended early: .* with exit code 7'

run 3 $roomy -p 50ms python3 "$tone" noisy
has out '^50ms .* UNCHECKED$'

# Linux can't open a socket by its name in /dev.
run 0 $roomy -p 50ms --pipe --watch 1s sh -c 'exec yes > /dev/stdout'

run 2 $roomy no-such-engine
has err "didn't start: no such file"
run 2 $roomy false
has err 'before it had filled the buffer, with exit code 1'
run 2 $roomy head -c 130000 /dev/zero
has err 'with exit code 0, but the test needs'
run 2 $roomy --startup 100ms sleep 60
has err "hadn't filled the buffer after 700ms"

# An engine's ending is only reported if it's the engine's own, however it would take the test's.
for on_term in - '' 'exit 5'; do
  closes='trap "$0" TERM; exec >&-; '
  run 2 $roomy sh -c "$closes"'sleep 60 & wait' "$on_term"
  has err 'filled the buffer, with the engine still running$'
  run 2 $roomy sh -c "$closes"'sleep 0.1; exit 4' "$on_term"
  has err 'filled the buffer, with exit code 4$'
done
