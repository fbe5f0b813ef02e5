#!/bin/sh
# Checks that the built program, $PROGRAM, doesn't let its default link's dropouts be blamed on an
# engine that makes small writes.
. "$(dirname "$0")/checks.sh"

advice='writes are too small for the link.*try --pipe'

# Whether this passes depends on the machine.
"$PROGRAM" --watch 200ms --repeat 5 -p 10x40ms/4ms dd if=/dev/zero bs=2 > out 2> err \
  || has err "$advice"

briefly='--lead 30ms --watch 100ms'

# No engine survives this pause. A write is small by the sound that it holds, and by the link's size.
for case in 48000:2 48000:96 8000:4 192000:384; do
  run 1 -r "${case%:*}" $briefly -p 150ms sh -c "dd if=/dev/zero bs=${case#*:}; true"
  has err "$advice"
done

for case in 48000:192 8000:32 48000:1000000 1000000:2000; do
  run 1 -r "${case%:*}" $briefly -p 150ms sh -c "echo > runs; dd if=/dev/zero bs=${case#*:}; true"
  is_empty err
done

# A search's answer may be the link's too.
for buffer in 400ms 450ms; do
  run 0 --find pause --brief --step 250ms --repeat 1 -b $buffer $briefly -p 500ms \
    dd if=/dev/zero bs=64
  prints '500ms: longest pause 250ms, 500ms gave DROPOUT'
  has err "$advice"
done

# There's nothing to say if the link served it, or is a pipe already.
run 0 -b 400ms $briefly -p 1ms dd if=/dev/zero bs=64
is_empty err
run 1 --pipe $briefly -p 150ms dd if=/dev/zero bs=64
is_empty err
