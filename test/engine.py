"""A sound engine to try the test on: python3 engine.py HABIT

It writes a tone as 48 kHz stereo s16. HABIT is one of:
  eager     writes as fast as it's read
  paced     keeps time by the clock, and catches up after a pause
  sluggish  is like eager, but can only work at twice the speed of playback
  skipping  keeps time by the clock, and leaves out what it was too late for
  noisy     sounds different in each run
  fragile   crashes when it's resumed
"""
import math
import os
import signal
import struct
import sys
import time

RATE = 48_000
BLOCK = 240
BLOCK_SECONDS = BLOCK / RATE

habit = sys.argv[1]
if habit not in ("eager", "paced", "sluggish", "skipping", "noisy", "fragile"):
    sys.exit(__doc__)
if habit == "fragile":
    signal.signal(signal.SIGCONT, lambda *_: os._exit(7))


def render(block):
    if habit == "noisy":
        return os.urandom(BLOCK * 4)
    frames = range(block * BLOCK, (block + 1) * BLOCK)
    levels = (int(12_000 * math.sin(2 * math.pi * 261.63 * frame / RATE)) for frame in frames)
    return b"".join(struct.pack("<hh", level, level) for level in levels)


began = time.monotonic()
block = 0
while True:
    if habit == "sluggish":
        time.sleep(BLOCK_SECONDS / 2)
    sys.stdout.buffer.write(render(block))
    sys.stdout.buffer.flush()
    block += 1
    if habit in ("paced", "skipping"):
        time.sleep(max(began + block * BLOCK_SECONDS - time.monotonic(), 0))
        late = time.monotonic() - began - block * BLOCK_SECONDS
        if habit == "skipping" and late > 0.2:
            block += int(late / BLOCK_SECONDS)
