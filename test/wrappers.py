"""What freezing.py and nesting.py share: ways to wrap an engine, and a run of $PROGRAM."""
import os
import re
import shlex
import subprocess

FROM_A_THREAD = """
import subprocess, sys, threading
threading.Thread(target=lambda: subprocess.run(sys.argv[1:], start_new_session=True)).start()
"""

# In each of these, the process that writes is outside the first one's group.
WRAPPERS = [
    lambda engine: ["sh", "-c", f"timeout 60 {engine}; true"],
    lambda engine: ["setsid", "-w", *shlex.split(engine)],
    lambda engine: ["sh", "-c", f"setsid -f {engine}; sleep 60"],
    lambda engine: ["bash", "-c", f"set -m; {engine}; true"],
    lambda engine: ["python3", "-c", FROM_A_THREAD, *shlex.split(engine)],
]


def start(pattern, command):
    options = ["--buffer", "1200ms", "--lead", "50ms", "--watch", "400ms", "--pause", pattern]
    return subprocess.Popen(
        [os.environ["PROGRAM"], *options, *command],
        stdout=subprocess.PIPE,
        stderr=subprocess.STDOUT,
        text=True,
    )


def expect(tester, code, verdict):
    report = tester.communicate(timeout=60)[0]
    assert re.search(rf"^\d\S+ms .*\d  {verdict}$", report, re.MULTILINE), (tester.args, report)
    assert tester.returncode == code, (tester.args, report)
