# Notes

## Rules that must always hold
1. No sample is lost, repeated, reordered or made up: the samples received equal those played plus those still buffered.
2. I'm told of a dropout exactly when the buffer ran dry, and of changed data exactly when a sample differs and the first that does was neither received nor waiting in the link at the run's first pause. One is never reported as the other.
3. The buffer size that I'm told a trace needed would have played it with no dropout, and one frame less wouldn't have.
4. A verdict goes by how long the pauses really lasted, and not by how long they were meant to.
5. My engine is never left frozen or running after the test exits, however it exits.
6. A run that couldn't be checked is never called a pass.
7. The test never exits with 0 if a pattern wasn't tried.
8. A run with pauses is never ok if only the link kept its buffer from running dry, at a pause or in a stall, within README.md's limits.
9. A buffer or pause given as an answer was really run `--repeat` times, and every run of its search at it or at an easier value was ok.
10. A search never hides changed data or a crash, whichever value it came at.
11. The test has exited within two seconds of its `--limit`.
12. A test that's done before its limit ends at once, with the report and exit code that it would have had with no limit.
13. If the command that I gave crashes during a run with pauses, that run is ENDED EARLY.
14. An engine that always writes large blocks as fast as they're read loses no pass to the rules on stalls and slow engines.

## Other rules
- The engine writes raw, interleaved samples to standard output. One that only talks to ALSA, JACK or PipeWire can't be tested.
- The engine is the command that's given, and every process that it starts. One that a service runs for it, as with `docker run` or `ssh`, isn't frozen. The test can't tell that client from a real engine, so such a run can be called ok.
- All counts are in frames, which have one sample for each channel.
- Playback begins when the buffer first fills. The engine has `--startup` plus the buffer's length for that.
- If a run with pauses can't begin, because the engine won't start, ends before the buffer has filled or is too slow to fill it, no further run is made. That run has no row, so a crash before the buffer has filled isn't ENDED EARLY. Standard error names its pattern and the reason, with any signal or exit code. The runs that were made are reported, and the last line counts the patterns that weren't tried. That one is among them, even if some of its runs were made, and it has no answer line.
- At `--limit`, a pause ends at once, and no engine is started. A run that was playing is never ok, and one that hadn't filled its buffer has no row. The last line counts the patterns that weren't finished as not tried, except one that has an answer line.
- A run that `--limit` cuts short is reported with any fault that it had, which can make the exit code 1. A dropout in it doesn't settle its value in a search, so at the easiest value there's no answer line, and the exit code is 2.
- The command has crashed if its own process died of a signal, or exited with a code other than 0, before the test began to end it. One that's still dumping its core has too, though if it has to be killed, the report gives signal 9. In an undisturbed run, only the end of the output counts.
- A run with pauses that ends with its buffer dry, where the engine has been unfrozen and has written nothing for the last 500 ms, is ENDED EARLY as well as DROPOUT. So is one that `--limit` cuts short in that state.
- A run that had played to its end by the limit counts in full, even if its engine was still being ended. If that was the last run, the test isn't out of time.
- A stopped search's best value is the hardest that passed all of its repeats.
- A trace "needed" the smallest buffer that, starting full, plays that very trace with no silence. The trace was recorded with the buffer that was given, which held the engine back whenever it was full. So after several dropouts the figure is on the safe side: five pauses of 150 ms on a 100 ms buffer "need" 350 ms, where 151 ms would do.
- A frame can't cover time from before it was seen, so a needed size may be up to one `--period` high.
- Sound that was waiting in the link at a freeze gives the engine no credit. What it writes once it's resumed is its own, even a block that it had ready. So is what it wrote just before the freeze, if the buffer had room for that. If the buffer didn't run dry, but would have on the engine's own writing, the run is UNCHECKED. Up to one `--period` of doubt goes against the engine.
- An engine is stalled whenever it has the link open, and is neither writing nor waiting for room. What the buffer gets from the link in that time gives it no credit, until it has written that much more than was played, or has filled the link. So stalls add up, with each other and with pauses. The report gives the most that the buffer would have been short of.
- The buffer still gets what was waiting, in order, but the link never counts for more than its size. Whatever an engine has written since it last fell behind is taken to have been in the link too. So one that stalls long after a pause, with the link only partly full, may be a DROPOUT where the link would just have carried it.
- During a dropout the listener hears silence. Late samples are then played late, and never thrown away.
- A dropout lasts until a look at the stream finds all the frames that are due.
- A pause is measured from the signal to stop until the signal to go on. One that is shorter than 100 ms may be drawn out to that while the system confirms the stop, and any pause runs over by the time that it takes to look at the engine's threads. A gap counts from the real end of the pause before it.
- A refill is timed from the end of the last pause until the buffer is within one `--period` of full. "not full" means that it wasn't by the end of the run, which alone is no fault.
- If neither undisturbed run had its buffer within one `--period` of full at any time in the second half of its playback, the engine is "slower than playback", and no run with pauses is ok. The report and standard error say so, whatever the verdicts are. The undisturbed runs keep theirs.
- The advice to try `--pipe` is given once, on the default link, if the engine's writes were small in any run, and any buffer ran dry or was carried by the link, or the engine is slower than playback. So a search's own dropouts bring it on too. It changes no verdict.
- Samples are compared bit for bit, by their place in the stream. So after a skipped frame, all that follow may count as changed.
- If the undisturbed runs differ, as unseeded noise does, only the part that they agree on is compared, and a run that goes beyond it isn't called a pass.
- If the first frame that differs was received before the run's first pause, or was waiting in the link at it, the engine doesn't repeat itself. The report gives that frame, and the run is UNCHECKED unless it has another fault. A frame only counts as waiting if all of it was in the link, and the engine was seen to stop.
- A run is UNCHECKED if the buffer received no more after the last pause than the link holds, as with a `--watch` that's shorter than the link.
- A run with pauses ends early if it has read as much as the undisturbed runs did, leaving aside what waited in the link. They allow for the last repeat's lead, and for an overrun of 1 ms for each gap in a burst. If some of the sound for `--watch` hadn't been read by then, the run is UNCHECKED. Adding a longer pattern makes the undisturbed runs longer.
- The link is emptied at each freeze, so a fast engine can get one link further ahead of playback at each pause. To compare that sound, an undisturbed run reads on after playing: a link's worth for each pause of the longest burst, for at most the run's length again. With `--pipe`, that takes up to 128 KB of memory for each pause. If the engine's sound ends too soon for that, a run can be UNCHECKED.
- Each repeat's lead is 7 ms longer than the one before. A search begins again from `--lead` at each value. Without `--find`, all the repeats are run, whatever their verdicts.
- A search's values are the positive multiples of `--step`, up to `-b` or the pattern's own pause. A buffer that `--period` forbids is left out. If any pattern has no values, nothing is run. Like the other times, `--step` is from 100us to 24h.
- A search tries the easiest value first, and ends if that fails. Then it keeps trying the middle of the values that are left, so it tries at most 1 + log2(V) of V, rounded up. A value fails at its first run that isn't ok, even if that's only UNCHECKED.
- A run at a tried buffer goes by that buffer in everything: its default watch, its time to start and its verdict. The undisturbed runs and the report's heading go by `-b`.
- An answer gives a pause as it was planned. Its runs are judged by the measured pauses, which are a little longer.
- A search's dropouts are only spelled out for the run that its answer line cites, so for none if it's unfinished. Those of the undisturbed runs always are, and with `--brief` standard error gets a line for each of those runs that had one.
- The report says so if the test itself woke 5 ms late or more, or late enough to explain a dropout. The verdict stands.
- The report lists a run's first ten dropouts, and counts them all. Its times are rounded up to 0.1 ms.
- Every process that the engine started is frozen, even an orphan or one that left its group. Each is stopped only once its parent has stopped, and is resumed before it. A pause's planned length counts from when the last of them was told to stop. It's confirmed only if /proc shows all of their threads stopped, both as it begins and as it ends. So on a kernel that doesn't list children in /proc, no run with pauses is ok.
- If the command's own process is still running after a run, all of the engine's processes get SIGTERM, and SIGKILL a second later. If it has ended by itself, the others are just killed. One whose output has closed first gets a second to exit by itself, which `--limit` can cut to 100 ms. Its input is /dev/null, and its errors go to ours.
- After Ctrl-C, or any other fatal signal that can be caught, there's no report. The engine is resumed and ended, and the test ends by that signal. SIGINT, SIGTERM, SIGHUP, SIGQUIT and SIGXCPU stay ignored if they were when it started.
- Rule 5 has a limit. After `kill -9`, a fault's signal such as SIGABRT, a second Ctrl-C, a panic or running out of memory, a helper process named stet-exec kills the engine a moment after the test exits. If that helper is killed too, parts of the engine can be left running or frozen.
- Rule 11 has limits. The run that's cut short is compared in full, as rules 2 and 10 come first. That takes up to half a second for each gigabyte of its samples, on top of the second that an engine gets to exit. And a standard error that's full holds the test up until it's read.
- If standard output hasn't taken all of the report 1.7 s after the limit, the rest is lost, and the exit code is 2.
- Two runs' samples are in memory at a time, and a run can't be planned for over 24 hours. Room for a run's samples is set aside before its engine starts. If they don't fit, the program exits with 102.
