#!/usr/bin/env -S python3 -B
"""Checks that the built program, $PROGRAM, freezes and resumes an engine however it's wrapped."""
import os
import shlex
import signal
import time
from pathlib import Path

from wrappers import WRAPPERS, expect, start

ENGINE = "python3 " + shlex.quote(str(Path(__file__).with_name("engine.py")))

for wrap in WRAPPERS:
    # The first only skips if it was really held up, and the second only passes if it's resumed.
    skipping = start("250ms", wrap(f"{ENGINE} skipping"))
    steady = start("3x20ms/20ms", wrap("cat /dev/zero"))
    expect(skipping, 1, "CHANGED DATA")
    expect(steady, 0, "ok")


def is_frozen_in_third_run():
    pids = Path("pids").read_text().split()
    return len(pids) == 3 and ") T " in Path(f"/proc/{pids[2]}/stat").read_text()


# If someone else resumes the engine, it didn't survive the pause that was measured.
Path("pids").write_text("")
tester = start("700ms", ["sh", "-c", "echo $$ >> pids; exec cat /dev/zero"])
while not is_frozen_in_third_run():
    assert tester.poll() is None, "it was never frozen"
    time.sleep(0.005)
time.sleep(0.05)
os.kill(int(Path("pids").read_text().split()[2]), signal.SIGCONT)
expect(tester, 3, "UNCHECKED")
