# Reviews

## 2027-01-07, at 5135cd8
I read the spec, the tickets and the code, and ran the built program. I tried `--limit` at 180 moments across a plain test and both searches, and with an engine of 6 GB that ignores SIGTERM. I tried engines that crash, skip, end by themselves, write 7 bytes at a time, lose their main thread, or run under strace, valgrind, a pipeline or a restart loop. I also tried rates of 1 Hz and 384 kHz, frames of 8 KB, a burst of 10,000, runs of a minute, huge and malformed patterns, odd arguments for the engine, harmless signals, closed and full outputs, and the test as its own engine.

I found two bugs, and both hide a crash. They use these engines:

    # late.py S writes silence, and crashes S seconds after it's resumed.
    import os, signal, sys, time
    woke = []
    signal.signal(signal.SIGCONT, lambda *_: woke.append(time.monotonic()))
    while not woke or time.monotonic() < woke[0] + float(sys.argv[1]):
        os.write(1, bytes(192))
    print("crashing", file=sys.stderr)
    os.kill(os.getpid(), signal.SIGSEGV)

    # fragile.py writes silence, and crashes after a pause of over 50 ms.
    import os, signal, time
    while True:
        last = time.monotonic()
        os.write(1, bytes(192))
        if time.monotonic() - last > 0.05:
            os.kill(os.getpid(), signal.SIGSEGV)

### Bug 1: an engine that crashes during the watch can be called ok

    tmp/main --pipe --watch 500ms --find pause --step 10ms -p 20ms --brief python3 late.py 0.25

**Right answer:** ENDED EARLY and exit code 1. The engine's own process dies of SIGSEGV halfway through the watch, and rule 10 says that a search never hides a crash. The watch is longer than the link (341 ms), and this engine holds no sound inside it, so the gap that README.md gives for the watch doesn't apply.

**What it did:** the engine crashed in all six runs, and each was "ok". It printed `20ms: longest pause 20ms, the end of the range`, and exited with 0.

Two more ways to see it, both with the default watch:
- `--pipe -p 20ms python3 late.py 1.2` crashes 1.2 s into a watch of 1.44 s. It gave `3 runs: 3 ok` and exit code 0.
- `--pipe -r 8000 -c 1 -p 20ms --limit 13s python3 late.py 0.5` crashes about a second before the limit. That run was UNCHECKED, with no word of the crash, and the exit code was 2. README.md says that a cut run has "any fault that it had by then", which would give 1.

### Bug 2: a search hides a crash if another of the engine's processes lives on

    tmp/main --find pause --step 20ms -b 200ms -p 100ms --brief sh -c 'sleep 600 & python3 fragile.py; wait'

**Right answer:** exit code 1, by rule 10. The process that makes the sound dies of SIGSEGV at 60 and 80 ms. README.md says that `sh -c` is fine, and NOTES.md that the engine is every process that the command starts. Run by itself, fragile.py gives `60ms gave ENDED EARLY` and 1.

**What it did:** it printed `100ms: longest pause 40ms, 60ms gave DROPOUT`, and exited with 0. That reads as a buffer that's too small, though the buffer is 200 ms. A Python engine that makes its sound in a `multiprocessing` worker, while its main process sleeps, gave the same line and code. There, nothing on standard error hinted at a crash.

### Known gaps, for the owner to decide
README.md or NOTES.md names each of these. I tried them, and each could hurt a user.

- **A pipeline can hide a crash, with the default watch.** In `-r 22050 -c 1 --find pause --step 20ms -p 40ms --brief sh -c 'python3 late.py 0 | cat'`, the engine crashes as soon as it's resumed. All six runs were ok, the answer was 40ms, and the exit code was 0. At 44.1 kHz mono it's missed in some runs and not in others.
- **A dropout in the run that `--limit` cuts short can give 2.** With a search's easiest value, the row says DROPOUT, but there's no answer line. A slightly later limit gave `no buffer found` and 1. This is one of NOTES.md's open questions.
- **A test that's done in time can lose its report to a slow reader.** One that was done after 1 s, with `--limit 6s`, wrote to a pipe of 4 KB that was read after 9 s. The reader got 4,096 of 39,074 bytes, and the exit code was 2. With no limit, it got them all, and 3. Rules 11 and 12 conflict here, and 11 wins.
- **An engine's own messages can hold the test past its limit.** With `--limit 2s`, an engine that wrote 70 KB to a standard error that nobody read left the test running after 8 s.
