"""An engine that writes silence, as 48 kHz stereo s16, in blocks of 10 ms: python3 faulty.py HABIT

HABIT is one of:
  late     crashes 250 ms after it's resumed
  fragile  crashes after a pause of over 250 ms
  hiccup   stalls for 300 ms, 50 ms after it's resumed
  nap      does so for 600 ms
  slow     takes 10.4 ms to make each block
  losing   keeps time by the clock, and falls 60 ms behind at each pause
"""
import os
import signal
import sys
import time

habit, woke = sys.argv[1], []
signal.signal(signal.SIGCONT, lambda *_: woke.append(time.monotonic()))
due = last = time.monotonic()
while True:
    os.write(1, bytes(1920))
    now = time.monotonic()
    awake = now - woke[0] if woke else -1
    if habit == "late" and awake > 0.25 or habit == "fragile" and woke and now - last > 0.25:
        os.kill(os.getpid(), signal.SIGSEGV)
    last = now
    if habit in ("hiccup", "nap") and awake > 0.05:
        woke.clear()
        time.sleep(0.3 if habit == "hiccup" else 0.6)
    if habit == "losing" and woke:
        woke.clear()
        due += 0.06
    if habit in ("slow", "losing"):
        due += 0.0104 if habit == "slow" else 0.01
        time.sleep(max(due - time.monotonic(), 0))
