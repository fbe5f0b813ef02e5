#!/usr/bin/env python3
"""Checks that the built program, $PROGRAM, freezes and resumes an engine however it's wrapped."""
import os
import re
import shlex
import signal
import subprocess
import time
from pathlib import Path

ENGINE = "python3 " + shlex.quote(str(Path(__file__).with_name("engine.py")))
FROM_A_THREAD = """
import subprocess, sys, threading
threading.Thread(target=lambda: subprocess.run(sys.argv[1:], start_new_session=True)).start()
"""

# In each of these, the process that writes is outside the first one's group.
WRAPPERS = [
    lambda engine: ["sh", "-c", f"timeout 60 {engine}; true"],
    lambda engine: ["setsid", "-w", *shlex.split(engine)],
    lambda engine: ["sh", "-c", f"setsid -f {engine}; sleep 60"],
    lambda engine: ["bash", "-c", f"set -m; {engine}; true"],
    lambda engine: ["python3", "-c", FROM_A_THREAD, *shlex.split(engine)],
]


def start(pattern, command):
    options = ["--buffer", "1200ms", "--lead", "50ms", "--watch", "400ms", "--pause", pattern]
    return subprocess.Popen(
        [os.environ["PROGRAM"], *options, *command],
        stdout=subprocess.PIPE,
        stderr=subprocess.STDOUT,
        text=True,
    )


def expect(tester, code, verdict):
    report = tester.communicate(timeout=60)[0]
    assert re.search(rf"^\d\S+ms .*\d  {verdict}$", report, re.MULTILINE), (tester.args, report)
    assert tester.returncode == code, (tester.args, report)


for wrap in WRAPPERS:
    # The first only skips if it was really held up, and the second only passes if it's resumed.
    skipping = start("250ms", wrap(f"{ENGINE} skipping"))
    steady = start("3x20ms/20ms", wrap("cat /dev/zero"))
    expect(skipping, 1, "CHANGED DATA")
    expect(steady, 0, "ok")

# A healthy engine passes a long burst inside any two of them.
for outer in WRAPPERS:
    commands = [outer(shlex.join(inner("cat /dev/zero"))) for inner in WRAPPERS]
    for tester in [start("40x1ms/3ms", command) for command in commands]:
        expect(tester, 0, "ok")

CHANGES_GROUP = """
import os, time
home = os.getpgrp()
if os.fork():
    os.wait()
while True:
    os.write(1, bytes(1920))
    until = time.monotonic() + 0.005
    while time.monotonic() < until:
        os.setpgid(0, 0)
        os.setpgid(0, home)
"""

# Nothing is wrong with these engines. It takes many pauses to catch one at the awkward moment.
for command in (
    # A shell with job control gives up on a job that it sees stop.
    ["setsid", "-w", "bash", "-c", "set -m; cat /dev/zero; true"],
    # After vfork, a parent can't stop until its child has run on to exec.
    ["sh", "-c", "while :; do /bin/true; done & exec cat /dev/zero"],
    # One that's stopped on its way out of the group has to be resumed all the same.
    ["python3", "-c", CHANGES_GROUP],
):
    expect(start("60x1ms/3ms", command), 0, "ok")


def is_frozen_in_third_run():
    pids = Path("pids").read_text().split()
    return len(pids) == 3 and ") T " in Path(f"/proc/{pids[2]}/stat").read_text()


# If someone else resumes the engine, it didn't survive the pause that was measured.
Path("pids").write_text("")
tester = start("700ms", ["sh", "-c", "echo $$ >> pids; exec cat /dev/zero"])
while not is_frozen_in_third_run():
    assert tester.poll() is None, "it was never frozen"
    time.sleep(0.005)
time.sleep(0.05)
os.kill(int(Path("pids").read_text().split()[2]), signal.SIGCONT)
expect(tester, 3, "UNCHECKED")
