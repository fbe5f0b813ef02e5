#!/usr/bin/env python3
"""Disturbs the built program, $PROGRAM, while it has a real engine frozen."""
import os
import re
import signal
import subprocess
import time
from pathlib import Path

# Each copy notes its processes: itself, the one that writes, and one that has left its group.
ENGINE = """
trap "$0" TERM
setsid sleep 100 > /dev/null & stray=$!
cat /dev/zero & writer=$!
echo $$ $writer $stray >> pids
while :; do wait; [ -z "$0" ] || exit; done
"""


def state(pid):
    """The letter that ps shows, or None once the process is dead."""
    try:
        letter = Path(f"/proc/{pid}/stat").read_text().rpartition(")")[2].split()[0]
    except (FileNotFoundError, ProcessLookupError):
        return None
    return None if letter in "ZX" else letter


def copies():
    return [line.split() for line in Path("pids").read_text().splitlines()]


def survivors():
    return [pid for copy in copies() for pid in copy if state(pid)]


def wait_until(is_true):
    deadline = time.monotonic() + 30
    while not is_true():
        assert time.monotonic() < deadline, "it never happened"
        time.sleep(0.005)


def start_until_frozen(on_term="touch cleaned"):
    Path("pids").write_text("")
    Path("cleaned").unlink(missing_ok=True)
    options = "--buffer 1500ms --pause 700ms --lead 100ms --watch 200ms".split()
    tester = subprocess.Popen(
        [os.environ["PROGRAM"], *options, "sh", "-c", ENGINE, on_term],
        stdout=subprocess.PIPE,
        text=True,
        # A script may have been started with these ignored.
        preexec_fn=lambda: [signal.signal(s, signal.SIG_DFL) for s in (signal.SIGINT, signal.SIGHUP)],
    )
    wait_until(lambda: len(copies()) == 3 and all(state(pid) == "T" for pid in copies()[2][:2]))
    return tester


# The engine is resumed, so it gets to clean up, and it's gone before the test exits.
for sign in (signal.SIGINT, signal.SIGTERM, signal.SIGHUP):
    tester = start_until_frozen()
    Path("cleaned").unlink(missing_ok=True)
    tester.send_signal(sign)
    assert tester.wait(30) == -sign and tester.stdout.read() == ""
    assert not survivors() and Path("cleaned").exists(), sign

# One that ignores SIGTERM is killed.
tester = start_until_frozen(on_term="")
tester.terminate()
assert tester.wait(30) == -signal.SIGTERM and not survivors()

# The engine doesn't outlive a test that's killed outright.
tester = start_until_frozen()
tester.kill()
tester.wait(30)
wait_until(lambda: not survivors())

# If the test is held up, the pause grows past the buffer, and the verdict goes by that.
tester = start_until_frozen()
tester.send_signal(signal.SIGSTOP)
time.sleep(2)
tester.send_signal(signal.SIGCONT)
report = tester.communicate(timeout=30)[0]
measured = re.search(r"^700ms +([0-9.]+) .* DROPOUT$", report, re.MULTILINE)
assert measured and float(measured[1]) >= 2000, report
assert f"planned as 700.0 ms lasted {measured[1]} ms" in report, report
assert tester.returncode == 1 and not survivors()
