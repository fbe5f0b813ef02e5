#!/usr/bin/env python3
"""Disturbs the built program, $PROGRAM, at each stage of a real engine's life."""
import os
import re
import resource
import signal
import subprocess
import time
from pathlib import Path

SIGNALS = (signal.SIGINT, signal.SIGTERM, signal.SIGHUP, signal.SIGQUIT)

# Every signal ends a program, but for the first of these. The program can't catch the second.
HARMLESS = "CHLD CONT STOP TSTP TTIN TTOU URG WINCH"
UNCATCHABLE = "KILL ABRT BUS FPE ILL PIPE SEGV STKFLT SYS TRAP XFSZ"
FATAL = signal.valid_signals() - {
    signal.Signals[f"SIG{name}"] for name in f"{HARMLESS} {UNCATCHABLE}".split()
}

# Each copy notes its processes: itself, the one that writes, and one that has left its group.
ENGINE = """
trap "$0" TERM
setsid sleep 100 > /dev/null & stray=$!
$1 & writer=$!
echo $$ $writer $stray >> pids
while :; do wait; [ -z "$0" ] || exit; done
"""
CLEAN_UP = "echo $$ >> cleaned"
ONE_PAUSE = "--buffer 1500ms --pause 700ms --lead 100ms --watch 200ms"

# A time to sleep for that no other process has in its command line.
NAP = f"100.{os.getpid()}"


def state(pid):
    """The letter that ps shows, or None once the process is dead."""
    try:
        letter = Path(f"/proc/{pid}/stat").read_text().rpartition(")")[2].split()[0]
    except (FileNotFoundError, ProcessLookupError):
        return None
    return None if letter in "ZX" else letter


def copies():
    return [line.split() for line in Path("pids").read_text().splitlines()]


def survivors():
    return [pid for copy in copies() for pid in copy if state(pid)]


def nappers():
    def is_napper(pid):
        try:
            return Path(f"/proc/{pid}/cmdline").read_bytes() == f"sleep\0{NAP}\0".encode()
        except OSError:
            return False

    return [pid for pid in os.listdir("/proc") if pid.isdigit() and is_napper(pid) and state(pid)]


def wait_until(is_true):
    deadline = time.monotonic() + 30
    while not is_true():
        assert time.monotonic() < deadline, "it never happened"
        time.sleep(0.005)


def prepare():
    # A script may have been started with these ignored.
    for sign in FATAL:
        signal.signal(sign, signal.SIG_DFL)
    resource.setrlimit(resource.RLIMIT_CORE, (0, 0))


def launch(*arguments):
    Path("pids").write_text("")
    Path("cleaned").write_text("")
    return subprocess.Popen(
        [os.environ["PROGRAM"], *arguments], stdout=subprocess.PIPE, text=True, preexec_fn=prepare
    )


def start(on_term=CLEAN_UP, writer="cat /dev/zero", options=ONE_PAUSE):
    return launch(*options.split(), "sh", "-c", ENGINE, on_term, writer)


def start_until_frozen(on_term=CLEAN_UP):
    tester = start(on_term)
    wait_until(lambda: len(copies()) == 3 and all(state(pid) == "T" for pid in copies()[2]))
    return tester


def all_cleaned_up():
    return Path("cleaned").read_text().split() == [copy[0] for copy in copies()]


def interrupt(tester, sign):
    """The test ends by that signal, with no report, and the engine is gone by then."""
    tester.send_signal(sign)
    assert tester.wait(30) == -sign, (sign, tester.returncode)
    assert not survivors(), sign
    assert tester.stdout.read() == "", sign


# A frozen engine is resumed, so it gets to clean up.
for sign in (*SIGNALS, signal.SIGUSR1):
    interrupt(start_until_frozen(), sign)
    assert all_cleaned_up(), sign

# So does one that hasn't made a sound yet, and one that's playing.
for sign in SIGNALS:
    for writer in ("sleep 100", "cat /dev/zero"):
        tester = start(writer=writer, options="--watch 30s")
        wait_until(copies)
        time.sleep(0.05)
        interrupt(tester, sign)
        assert all_cleaned_up(), (sign, writer)

# It's the same for every signal that can be caught.
for sign in FATAL:
    tester = start(options="--watch 30s")
    wait_until(copies)
    time.sleep(0.05)
    interrupt(tester, sign)
    assert all_cleaned_up(), sign

# One that's being ended gets to finish, both between runs and after the last. No other is started.
for sign, run in zip(SIGNALS, (1, 3, 2, 3)):
    Path("ending").write_text("")
    on_term = f"echo $$ >> ending; sleep 0.2; {CLEAN_UP}"
    tester = start(on_term, options="--buffer 500ms --pause 10ms --lead 10ms --watch 100ms")
    wait_until(lambda: len(Path("ending").read_text().split()) == run)
    interrupt(tester, sign)
    assert len(copies()) == run and all_cleaned_up(), (sign, run)

# One that has left the first process's group gets to clean up too.
tester = launch("--watch", "30s", "setsid", "-w", "sh", "-c", ENGINE, CLEAN_UP, "cat /dev/zero")
wait_until(copies)
time.sleep(0.05)
interrupt(tester, signal.SIGTERM)
assert all_cleaned_up()

# One that ignores SIGTERM is killed.
interrupt(start_until_frozen(on_term=""), signal.SIGTERM)

# These land before, during and just after the engine's start, too soon for it to note its id.
for step in range(100):
    sign = SIGNALS[step % 4]
    tester = launch("sleep", NAP)
    time.sleep(step * 0.0001)
    interrupt(tester, sign)
    assert not nappers(), (sign, step)

# The engine doesn't outlive a test that gets no chance to clean up.
for sign in (signal.SIGKILL, signal.SIGABRT):
    tester = start_until_frozen()
    tester.send_signal(sign)
    assert tester.wait(30) == -sign
    wait_until(lambda: not survivors())

# A second Ctrl-C doesn't wait for an engine that's slow to end.
tester = start_until_frozen(on_term="")
tester.send_signal(signal.SIGINT)
time.sleep(0.3)
tester.send_signal(signal.SIGINT)
assert tester.wait(30) == -signal.SIGINT
wait_until(lambda: not survivors())

# These samples would take petabytes. That's found before any engine is started, or even looked for.
for engine in (["sleep", NAP], ["no-such-engine"]):
    tester = launch(*"--rate 10000000 --channels 1024 --format f64 --pause 23h".split(), *engine)
    assert tester.wait(30) == 102 and not nappers(), engine
    assert tester.stdout.read() == ""

# If the test is held up, the pause grows past the buffer, and the verdict goes by that.
tester = start_until_frozen()
tester.send_signal(signal.SIGSTOP)
time.sleep(2)
tester.send_signal(signal.SIGCONT)
report = tester.communicate(timeout=30)[0]
measured = re.search(r"^700ms +([0-9.]+) .* DROPOUT$", report, re.MULTILINE)
assert measured and float(measured[1]) >= 2000, report
assert f"planned as 700.0 ms lasted {measured[1]} ms" in report, report
assert tester.returncode == 1 and not survivors()
