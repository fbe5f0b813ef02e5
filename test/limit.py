#!/usr/bin/env python3
"""Gives the built program, $PROGRAM, a --limit, and times it on real engines."""
import fcntl
import os
import re
import subprocess
import time
from pathlib import Path

ZEROS = ["cat", "/dev/zero"]
SHORT = "--lead 30ms --watch 100ms"


def silence(*habit):
    return ["python3", Path(__file__).parent / "silence.py", *habit]


def run(limit, options, engine, stdout=subprocess.PIPE):
    """Returns how it ended, and after how many seconds."""
    Path("runs").write_text("")
    began = time.monotonic()
    command = [os.environ["PROGRAM"], "--limit", f"{limit}s", *options.split(), *engine]
    done = subprocess.run(command, stdout=stdout, stderr=subprocess.PIPE, text=True, timeout=90)
    return done, time.monotonic() - began


def stopped(code, limit, options, engine):
    """Checks that it runs out of time, neither early nor late, and returns its report."""
    done, seconds = run(limit, options, engine)
    assert done.returncode == code and "stutter: out of time\n" in done.stderr, done
    assert limit <= seconds < limit + 2, (seconds, done)
    return done.stdout


# A test that's done in time doesn't wait for its limit.
search = f"--find pause --brief --step 100ms --repeat 1 {SHORT}"
done, seconds = run(60, f"{search} -b 150ms -p 350ms", ZEROS)
assert (done.returncode, done.stdout) == (0, "350ms: longest pause 100ms, 200ms gave DROPOUT\n"), done
assert seconds < 30 and "out of time" not in done.stderr, (seconds, done)

# Nor does one whose run can't begin.
done, _ = run(60, f"{SHORT} -b 400ms -p 20ms -p 30ms", silence("limited"))
assert done.stdout.endswith("\n3 runs: 3 ok; 1 pattern not tried\n"), done
assert done.returncode == 2 and "out of time" not in done.stderr, done

# There's no report without the undisturbed runs.
assert stopped(2, 0.0001, "", ZEROS) == ""
assert stopped(2, 0.5, "--watch 20s -p 20ms", ZEROS) == ""
assert stopped(2, 0.5, "-b 30s --period 10s", ZEROS) == ""

# A search gives the best value that it has, if it has one.
options = f"--find buffer --brief --step 100ms --repeat 1 -b 400ms {SHORT} -p 20ms"
report = stopped(2, 4, options, silence("slow_to_start", "from_run=4"))
assert report == "20ms: smallest buffer 400ms (19200 frames), out of time\n", report

options = f"{search} -b 250ms -p 150ms -p 300ms"
finished = "150ms: longest pause 100ms, the end of the range\n"
report = stopped(2, 4, options, silence("slow_to_start", "from_run=5"))
assert report == finished + "300ms: longest pause 100ms, out of time\n", report
report = stopped(2, 4, options, silence("slow_to_start", "from_run=4"))
assert report == finished, report

# A fault still gives 1.
report = stopped(1, 4, f"{SHORT} -p 200ms -p 20ms", silence("slow_to_start", "from_run=4"))
assert report.endswith("; 1 pattern not tried; out of time\n"), report

# So does one in the run that's cut short. The undisturbed runs take 5 s, and this one 2.5 s more.
report = stopped(1, 6.8, "-b 600ms --lead 30ms --watch 2270ms -p 200ms", silence("forgetful"))
assert re.search(r"^200ms .*  CHANGED DATA$", report, re.MULTILINE), report

# A pause ends at the limit, and counts for as long as it lasted.
report = stopped(2, 6.5, f"-b 3s {SHORT} -p 2400ms", ZEROS)
row = re.search(r"^2.4s +([0-9.]+) .*  UNCHECKED$", report, re.MULTILINE)
assert row and float(row[1]) < 2400, report

# An engine that ignores SIGTERM is killed in time, even if it has just closed its output.
STUBBORN = 'trap "" TERM; echo $$ > pid; '
assert stopped(2, 1, "--watch 20s", ["sh", "-c", STUBBORN + "exec cat /dev/zero"]) == ""
assert not Path(f"/proc/{Path('pid').read_text().strip()}").exists()
done, seconds = run(1, "", ["sh", "-c", STUBBORN + "sleep 0.95; exec sleep 30 >&-"])
assert done.returncode == 2 and seconds < 2.7, (seconds, done)
assert not Path(f"/proc/{Path('pid').read_text().strip()}").exists()

# Nobody reads this report, which is more than the pipe holds.
unread, pipe = os.pipe()
fcntl.fcntl(pipe, fcntl.F_SETPIPE_SZ, 4096)
done, seconds = run(3, "-b 400ms --lead 1ms --watch 1ms" + " -p 1ms" * 200, ZEROS, stdout=pipe)
assert done.returncode == 2 and "the report was lost: out of time" in done.stderr, done
assert seconds < 5 and os.read(unread, 6) == b"Stream", seconds
