# What the shell scripts share.
set -eu
tone=$(dirname "$0")/engine.py
silence=$(dirname "$0")/silence.py

# run CODE ARGUMENT...: saves the report in `out` and the errors in `err`, and checks the exit code
# and that every row's frames add up.
run() {
  expected=$1
  shift
  code=0
  rm -f runs
  "$PROGRAM" "$@" > out 2> err || code=$?
  [ "$code" = "$expected" ] || { echo "$*: exit code $code, not $expected"; cat out err; exit 1; }
  grep -oE '[0-9]+ = [0-9]+ \+ [0-9]+' out | awk '$1 != $3 + $5 { print; exit 1 }'
}

has() { grep -qE -- "$2" "$1" || { echo "expected '$2' in $1:"; cat "$1"; exit 1; }; }

is_empty() { [ ! -s "$1" ] || { echo "expected nothing in $1:"; cat "$1"; exit 1; }; }

# prints LINE...: checks that these lines are all of `out`.
prints() { printf '%s\n' "$@" | diff - out || { cat err; exit 1; }; }
