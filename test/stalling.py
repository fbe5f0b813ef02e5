"""An engine that writes silence as fast as it's read: python3 stalling.py [NAME=VALUE...]

  writer  how it waits for room: in a write, or by select, retry or send
  block   how many bytes it writes at a time
  link    how many bytes it makes its link hold
  stall   how many seconds it stalls for, in each run but the first two
  at      how many seconds into the run that comes
  by      how it spends them: by sleep, spin, poll or log
"""
import fcntl
import os
import select
import socket
import stat
import sys
import time

options = {"writer": "write", "block": 1920, "at": 0.5, "stall": 0, "by": "sleep"}
options.update(word.split("=") for word in sys.argv[1:])
with open("runs", "a") as runs:
    runs.write("x")
stall = float(options["stall"]) if os.path.getsize("runs") > 2 else 0
stall_begins = time.monotonic() + float(options["at"])

output = socket.socket(fileno=1) if stat.S_ISSOCK(os.fstat(1).st_mode) else None
if "link" in options and output:
    output.setsockopt(socket.SOL_SOCKET, socket.SO_SNDBUF, int(options["link"]) // 2)
elif "link" in options:
    fcntl.fcntl(1, fcntl.F_SETPIPE_SZ, int(options["link"]))
os.set_blocking(1, options["writer"] != "retry")
block = bytes(int(options["block"]))

while True:
    if options["writer"] == "select":
        select.select([], [1], [])
    try:
        output.send(block) if options["writer"] == "send" else os.write(1, block)
    except BlockingIOError:
        time.sleep(0.001)
    if stall and time.monotonic() > stall_begins:
        stall, stall_ends = 0, time.monotonic() + stall
        while (left := stall_ends - time.monotonic()) > 0:
            if options["by"] == "sleep":
                time.sleep(left)
            elif options["by"] == "poll":
                select.select([], [], [], left)
            elif options["by"] == "log":
                os.write(2, b"loading\n")
                time.sleep(0.005)
