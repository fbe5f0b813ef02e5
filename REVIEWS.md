# Reviews

## 2027-01-07, at 5135cd8
I read the spec, the tickets and the code, and ran the built program. I tried `--limit` at 180 moments across a plain test and both searches, and with an engine of 6 GB that ignores SIGTERM. I tried engines that crash, skip, end by themselves, write 7 bytes at a time, lose their main thread, or run under strace, valgrind, a pipeline or a restart loop. I also tried rates of 1 Hz and 384 kHz, frames of 8 KB, a burst of 10,000, runs of a minute, huge and malformed patterns, odd arguments for the engine, harmless signals, closed and full outputs, and the test as its own engine.

I found two bugs, and both hide a crash. They use these engines:

    # late.py S writes silence, and crashes S seconds after it's resumed.
    import os, signal, sys, time
    woke = []
    signal.signal(signal.SIGCONT, lambda *_: woke.append(time.monotonic()))
    while not woke or time.monotonic() < woke[0] + float(sys.argv[1]):
        os.write(1, bytes(192))
    print("crashing", file=sys.stderr)
    os.kill(os.getpid(), signal.SIGSEGV)

    # fragile.py writes silence, and crashes after a pause of over 50 ms.
    import os, signal, time
    while True:
        last = time.monotonic()
        os.write(1, bytes(192))
        if time.monotonic() - last > 0.05:
            os.kill(os.getpid(), signal.SIGSEGV)

### Bug 1: an engine that crashes during the watch can be called ok

    tmp/main --pipe --watch 500ms --find pause --step 10ms -p 20ms --brief python3 late.py 0.25

**Right answer:** ENDED EARLY and exit code 1. The engine's own process dies of SIGSEGV halfway through the watch, and rule 10 says that a search never hides a crash. The watch is longer than the link (341 ms), and this engine holds no sound inside it, so the gap that README.md gives for the watch doesn't apply.

**What it did:** the engine crashed in all six runs, and each was "ok". It printed `20ms: longest pause 20ms, the end of the range`, and exited with 0.

Two more ways to see it, both with the default watch:
- `--pipe -p 20ms python3 late.py 1.2` crashes 1.2 s into a watch of 1.44 s. It gave `3 runs: 3 ok` and exit code 0.
- `--pipe -r 8000 -c 1 -p 20ms --limit 13s python3 late.py 0.5` crashes about a second before the limit. That run was UNCHECKED, with no word of the crash, and the exit code was 2. README.md says that a cut run has "any fault that it had by then", which would give 1.

### Bug 2: a search hides a crash if another of the engine's processes lives on

    tmp/main --find pause --step 20ms -b 200ms -p 100ms --brief sh -c 'sleep 600 & python3 fragile.py; wait'

**Right answer:** exit code 1, by rule 10. The process that makes the sound dies of SIGSEGV at 60 and 80 ms. README.md says that `sh -c` is fine, and NOTES.md that the engine is every process that the command starts. Run by itself, fragile.py gives `60ms gave ENDED EARLY` and 1.

**What it did:** it printed `100ms: longest pause 40ms, 60ms gave DROPOUT`, and exited with 0. That reads as a buffer that's too small, though the buffer is 200 ms. A Python engine that makes its sound in a `multiprocessing` worker, while its main process sleeps, gave the same line and code. There, nothing on standard error hinted at a crash.

### Known gaps, for the owner to decide
README.md or NOTES.md names each of these. I tried them, and each could hurt a user.

- **A pipeline can hide a crash, with the default watch.** In `-r 22050 -c 1 --find pause --step 20ms -p 40ms --brief sh -c 'python3 late.py 0 | cat'`, the engine crashes as soon as it's resumed. All six runs were ok, the answer was 40ms, and the exit code was 0. At 44.1 kHz mono it's missed in some runs and not in others.
- **A dropout in the run that `--limit` cuts short can give 2.** With a search's easiest value, the row says DROPOUT, but there's no answer line. A slightly later limit gave `no buffer found` and 1. This is one of NOTES.md's open questions.
- **A test that's done in time can lose its report to a slow reader.** One that was done after 1 s, with `--limit 6s`, wrote to a pipe of 4 KB that was read after 9 s. The reader got 4,096 of 39,074 bytes, and the exit code was 2. With no limit, it got them all, and 3. Rules 11 and 12 conflict here, and 11 wins.
- **An engine's own messages can hold the test past its limit.** With `--limit 2s`, an engine that wrote 70 KB to a standard error that nobody read left the test running after 8 s.

## 2027-01-07, at 35051bc
This second review looked away from crashes and `--limit`. The code hasn't changed, so the two bugs above are still open. I ran the same engines on both links, with stalls of their own, tiny writes and links that they enlarge. I tried runs of 2 to 21 minutes, 64 channels at 192 kHz, a Node engine, cleaning up behind wrappers, a terminal, and a test that starts with SIGCHLD ignored, signals blocked, its input closed or only 32 descriptors.

I found six bugs. The first two give a pass that wasn't earned. They use these engines:

    # hiccup.py S writes silence, and stalls for S seconds, 50 ms after it's resumed.
    import os, signal, sys, time
    woke = []
    signal.signal(signal.SIGCONT, lambda *_: woke.append(time.monotonic()))
    while True:
        os.write(1, bytes(1920))
        if woke and time.monotonic() > woke[0] + 0.05:
            woke.clear()
            time.sleep(float(sys.argv[1]))

    # wide.py N [hang] makes its pipe hold N bytes. With "hang", it hangs 0.1 s after a pause.
    import fcntl, os, signal, sys, time
    fcntl.fcntl(1, fcntl.F_SETPIPE_SZ, int(sys.argv[1]))
    woke = []
    signal.signal(signal.SIGCONT, lambda *_: woke.append(time.monotonic()))
    while not (sys.argv[2:] and woke and time.monotonic() > woke[0] + 0.1):
        os.write(1, bytes(1920))
    time.sleep(600)

    // tiny.c writes one sample at a time.
    #include <unistd.h>
    int main(void) { for (short s = 0;; s++) write(1, &s, 2); }

### Bug 3: a run is ok though only the link kept its buffer going

    tmp/main --pipe -p 20ms python3 hiccup.py 0.3

**Right answer:** not ok, by rule 8. The engine writes nothing for 300 ms, and the buffer holds 100. Without `--pipe`, it's a DROPOUT of 187 ms. NOTES.md does count what's written after a resume as the engine's own, but the owner's rule 8 has no such exception.

**What it did:** ok, "needed" 20.5 ms, and exit code 0, in four tries of four.
- With `--find buffer -b 400ms --step 10ms` added, the answer is `smallest buffer 30ms`. Without `--pipe`, it's 300ms.
- The default link does it too: `-r 8000 -c 1 -p 20ms python3 hiccup.py 0.2` is ok.
- So do undisturbed runs. An engine that sleeps 300 ms after each 500 ms of sound had two ok ones with `--pipe`, and two DROPOUTs without.

### Bug 4: an engine that enlarges its link passes when it hangs, and can't pass when it's healthy

    tmp/main --pipe --find pause --step 20ms -p 7s --repeat 1 --brief python3 wide.py 1048576 hang

**Right answer:** `no pause found` and exit code 1, as it gives with 65536. The engine hangs after every pause, and README.md says that the default watch outlasts the buffer and the link.

**What it did:** `7s: longest pause 80ms, 100ms gave DROPOUT`, and exit code 0.

The other way, `--pipe -p 20ms python3 wide.py 1048576` should be ok, as it is with 65536. NOTES.md says that what waited in the link doesn't count toward ending a run early. But the run ended right at its pause, and was UNCHECKED, with exit code 3. An engine that sets SO_SNDBUF to 65536 on the default link was UNCHECKED too.

### Bug 5: the default link gives dropouts to an engine that makes small writes

    tmp/main --repeat 10 -p 10x40ms/4ms ./tiny

**Right answer:** ok. README.md says that a pattern is ok just if the engine's own writing would see the buffer through it. With `--pipe`, all 20 runs were ok, which gives no credit for what waited in the link.

**What it did:** all 20 runs were DROPOUTs, "needing" 309 to 413 ms, with exit code 1. The report and README.md only warn that the link can flatter an engine. With `-r 192000 -f s32 -p 20ms`, even the undisturbed runs had hundreds of dropouts, and with `--pipe` none. These figures depend on the machine's speed.

### Bug 6: in a long run, the test holds itself up and causes a dropout

    tmp/main --watch 2m -p 20ms ./tiny

**Right answer:** ok, as it is with the default watch. Runs may last for 24 hours.

**What it did:** the test was held up for 88 to 131 ms in each of six runs. Four of them were DROPOUTs, all beginning 86 to 99 s into playback, and both tests exited with 1. The report does say that the test was held up, but it wasn't the machine: a timer beside the second test never waited over 18 ms. `--period 100us --watch 7m -p 20ms cat /dev/zero` was held up for 78 and 83 ms in its undisturbed runs, so they "needed" that much. At the default period, `cat` was held up for no more than 29 ms in 21 minutes.

### Bug 7: when the first process ends by itself, the others get no SIGTERM

    tmp/main -p 20ms -p 30ms sh -c 'mkdir lock || exit; (trap "rmdir lock; exit" TERM; sleep 600 & wait) > /dev/null & exec python3 test/engine.py fragile'

**Right answer:** both patterns are tried, and `lock` is gone. NOTES.md says that after each run all of the engine's processes get SIGTERM, and SIGKILL a second later. That's what happens with `paced`.

**What it did:** after the crash, the helper was killed with no chance to clean up. `lock` was left, so the engine couldn't start again, and 30ms wasn't tried. Standard error also got a line that begins `Exec: a child started with group: :tree exited`, which means nothing to a user.

### Bug 8: on a terminal with `tostop`, an engine that logs a line gets a dropout

    stty tostop
    tmp/main -p 20ms sh -c 'trap "echo xrun >&2" CONT; cat /dev/zero & while :; do wait; done'

**Right answer:** ok, as it is without `tostop`. The test is in the foreground, and NOTES.md says that the engine's errors go to ours.

**What it did:** a DROPOUT of 1 s that lasted to the end of the run, with exit code 1 and no hint of why. Even without `tostop`, an engine that sets the terminal's modes never starts: `sh -c 'stty -echo < /dev/tty; exec cat /dev/zero'` "hadn't filled the buffer".

### Known gaps, for the owner to decide
- **An engine that can't keep up with playback passes.** One that makes 10 ms of sound every 10.4 ms got `3 runs: 3 ok` with `-p 20ms`. A search gave it `smallest buffer 80ms` and exit code 0, though no buffer would do for long. With `--watch 5s`, even its undisturbed runs had over 160 dropouts. NOTES.md says that "not full" alone is no fault, and `--brief` doesn't show it.
- **`--brief` doesn't say that the test was held up.** I stopped the test for 200 ms during `--find pause --step 20ms --repeat 1 --brief cat /dev/zero`. The answer fell from 80ms to 60ms, with exit code 0 and no warning on either output.
