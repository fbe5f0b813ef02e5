"""The tests' engine, which writes silence: python3 silence.py HABIT [NAME=VALUE...]

HABIT is one of the functions that are marked @habit below. NAME is one of its parameters, or else:
  block   how many bytes it writes at a time
  writer  how it waits for room: in a write, or by select, retry or send
  link    how many bytes it makes its link hold

It counts its runs in the file `runs`. A habit that engine.py has too means the same there.
"""
import fcntl
import os
import select
import signal
import socket
import stat
import sys
from time import monotonic, sleep

MS = 192  # the bytes in a millisecond of 48 kHz stereo s16
HABITS = {}

resumes = []  # when it has been resumed
level = 0  # the value of each byte that it writes


def habit(block=10 * MS):
    """Marks a habit, and gives its usual block. If it returns, the engine goes on as an eager one."""

    def add(play):
        HABITS[play.__name__] = (play, block)
        return play

    return add


def write(count=1):
    for _ in range(count):
        if writer == "select":
            select.select([], [1], [])
        samples = bytes([level]) * block_bytes
        try:
            output.send(samples) if writer == "send" else os.write(1, samples)
        except BlockingIOError:
            sleep(0.001)


def write_until_resumed(for_seconds=0):
    while not (resumes and monotonic() >= resumes[0] + for_seconds):
        write()
    resumes.clear()


def write_until_paused(over_seconds):
    last = now = monotonic()
    while not (resumes and now - last > over_seconds):
        write()
        last, now = now, monotonic()


def write_by_the_clock(block_seconds, lost_at_a_pause=0):
    due = monotonic()
    while True:
        write()
        due += block_seconds
        if resumes:
            resumes.clear()
            due += lost_at_a_pause
        sleep(max(due - monotonic(), 0))


def change_the_sound():
    global level
    level = 1


@habit()
def eager():
    """Writes as fast as it's read."""
    while True:
        write()


@habit(block=MS)
def sluggish():
    """Can only work at twice the speed of playback, at best."""
    while True:
        sleep(0.0005)
        write()


@habit()
def slow():
    """Is slower than playback."""
    write_by_the_clock(0.0104)


@habit()
def losing():
    """Keeps time, but falls 60 ms behind at each pause."""
    write_by_the_clock(0.01, lost_at_a_pause=0.06)


# These stall.


@habit(block=MS)
def drowsy():
    """Takes 200 ms to get going after a pause."""
    while True:
        write_until_resumed()
        sleep(0.2)


@habit(block=MS)
def moody():
    """Is drowsy in every second run."""
    if run % 2 == 0:
        drowsy()


@habit()
def napping(seconds):
    """Stalls 50 ms after it's resumed."""
    while True:
        write_until_resumed(for_seconds=0.05)
        sleep(float(seconds))


@habit(block=MS)
def hanging():
    """Stops writing 100 ms after it's resumed."""
    write_until_resumed(for_seconds=0.1)
    sleep(60)


@habit(block=MS)
def cold():
    """Stalls for 400 ms in its first run."""
    if run == 1:
        write(250)
        sleep(0.4)


@habit()
def stalling(at, seconds, by="sleep"):
    """Stalls `at` so many seconds into each run but the first two, `by` sleep, spin, poll or log."""
    if run <= 2:
        return
    begins = monotonic() + float(at)
    while monotonic() <= begins:
        write()
    ends = monotonic() + float(seconds)
    while (left := ends - monotonic()) > 0:
        if by == "sleep":
            sleep(left)
        elif by == "poll":
            select.select([], [], [], left)
        elif by == "log":
            os.write(2, b"loading\n")
            sleep(0.005)


# These change their sound.


@habit(block=MS)
def forgetful():
    """Sounds different after a pause of over 150 ms."""
    write_until_paused(over_seconds=0.15)
    change_the_sound()


@habit(block=MS)
def reseeded():
    """Sounds different from its third run on."""
    if run >= 3:
        change_the_sound()


@habit(block=MS)
def drifting():
    """Is reseeded, but only after 300 ms of sound."""
    write(300)
    reseeded()


# These crash, or don't start.


@habit()
def late():
    """Crashes 250 ms after it's resumed."""
    write_until_resumed(for_seconds=0.25)
    signal.raise_signal(signal.SIGSEGV)


@habit()
def impatient():
    """Crashes after a pause of over 250 ms."""
    write_until_paused(over_seconds=0.25)
    signal.raise_signal(signal.SIGSEGV)


@habit(block=MS)
def unlucky():
    """Crashes when it's resumed, but only in its fifth run."""
    if run == 5:
        write_until_resumed()
        os._exit(7)


@habit()
def scripted(code):
    """Runs this Python 50 ms after it's resumed, even if it's waiting for room then."""
    signal.signal(signal.SIGALRM, lambda *_: exec(code, globals()))
    signal.signal(signal.SIGCONT, lambda *_: signal.setitimer(signal.ITIMER_REAL, 0.05))


@habit(block=MS)
def limited():
    """Only starts three times."""
    if run >= 4:
        sys.exit("already running")


@habit(block=MS)
def locking():
    """Is limited, and crashes when it's resumed."""
    limited()
    write_until_resumed()
    os._exit(7)


@habit(block=MS)
def slow_to_start(from_run):
    """Takes half a minute to begin, from this run on."""
    if run >= int(from_run):
        sleep(30)


play, usual_block = HABITS[sys.argv[1]]
options = dict(word.split("=", 1) for word in sys.argv[2:])
block_bytes = int(options.pop("block", usual_block))
writer = options.pop("writer", "write")
link_bytes = int(options.pop("link", 0))

with open("runs", "a") as runs:
    runs.write("x")
run = os.path.getsize("runs")

output = socket.socket(fileno=1) if stat.S_ISSOCK(os.fstat(1).st_mode) else None
if link_bytes and output:
    output.setsockopt(socket.SOL_SOCKET, socket.SO_SNDBUF, link_bytes // 2)
elif link_bytes:
    fcntl.fcntl(1, fcntl.F_SETPIPE_SZ, link_bytes)
os.set_blocking(1, writer != "retry")

signal.signal(signal.SIGCONT, lambda *_: resumes.append(monotonic()))
play(**options)
eager()
