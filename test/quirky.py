"""An engine that writes silence, as 48 kHz stereo s16, in blocks of 1 ms: python3 quirky.py HABIT

It counts its runs in the file `runs`. HABIT is one of:
  eager      writes as fast as it's read
  slow       can't work at twice the speed of playback
  drowsy     takes 200 ms to get going after a pause
  moody      is drowsy in every second run
  forgetful  sounds different after a pause of over 150 ms
  hiccuping  stops for 400 ms in its first run
  hanging    stops writing 0.1 s after a pause
  limited    only starts three times
  locking    is like limited, and crashes when it's resumed
  unlucky    crashes when it's resumed, but only in its fifth run
  reseeded   sounds different from its third run on
  drifting   does too, but only after 300 ms
  stalling N takes half a minute to begin, from its Nth run on
"""
import os
import signal
import sys
import time

habit, woke, block, fill = sys.argv[1], [], 0, 0
signal.signal(signal.SIGCONT, lambda *_: woke.append(time.monotonic()))
with open("runs", "a") as runs:
    runs.write("x")
run = os.path.getsize("runs")
if habit == "reseeded" and run >= 3:
    fill = 1
if habit in ("locking", "limited") and run >= 4:
    sys.exit("already running")
if habit == "stalling" and run >= int(sys.argv[2]):
    time.sleep(30)
last = time.monotonic()
while True:
    if habit == "slow":
        time.sleep(0.0005)
    if woke and (habit == "drowsy" or habit == "moody" and run % 2 == 0):
        woke.clear()
        time.sleep(0.2)
    if woke and habit == "hanging" and time.monotonic() > woke[0] + 0.1:
        time.sleep(60)
    if woke and (habit == "locking" or habit == "unlucky" and run == 5):
        os._exit(7)
    now = time.monotonic()
    if woke and habit == "forgetful" and now - last > 0.15:
        fill = 1
    last = now
    if habit == "hiccuping" and run == 1 and block == 250:
        time.sleep(0.4)
    if habit == "drifting" and run >= 3 and block == 300:
        fill = 1
    os.write(1, bytes([fill]) * 192)
    block += 1
