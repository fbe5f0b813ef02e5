#!/usr/bin/env -S python3 -B
"""Checks that the way the built program, $PROGRAM, freezes an engine doesn't itself upset it."""
import shlex

from wrappers import WRAPPERS, expect, start

# A healthy engine passes a long burst inside any two of them.
for outer in WRAPPERS:
    commands = [outer(shlex.join(inner("cat /dev/zero"))) for inner in WRAPPERS]
    for tester in [start("40x1ms/3ms", command) for command in commands]:
        expect(tester, 0, "ok")

CHANGES_GROUP = """
import os, time
home = os.getpgrp()
if os.fork():
    os.wait()
while True:
    os.write(1, bytes(1920))
    until = time.monotonic() + 0.005
    while time.monotonic() < until:
        os.setpgid(0, 0)
        os.setpgid(0, home)
"""

# Nothing is wrong with these engines. It takes many pauses to catch one at the awkward moment.
for command in (
    # A shell with job control gives up on a job that it sees stop.
    ["setsid", "-w", "bash", "-c", "set -m; cat /dev/zero; true"],
    # After vfork, a parent can't stop until its child has run on to exec.
    ["sh", "-c", "while :; do /bin/true; done & exec cat /dev/zero"],
    # One that's stopped on its way out of the group has to be resumed all the same.
    ["python3", "-c", CHANGES_GROUP],
):
    expect(start("60x1ms/3ms", command), 0, "ok")
