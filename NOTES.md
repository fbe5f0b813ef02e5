# Notes

## Rules that must always hold
1. No sample is lost, repeated, reordered or made up: the samples received equal those played plus those still buffered.
2. I'm told of a dropout exactly when the buffer ran dry, and of changed data exactly when a sample differs and the first that does was neither received nor waiting in the link at the run's first pause. One is never reported as the other.
3. The buffer size that I'm told a trace needed would have played it with no dropout, and one frame less wouldn't have.
4. A verdict goes by how long the pauses really lasted, and not by how long they were meant to.
5. My engine is never left frozen or running after the test exits, however it exits.
6. A run that couldn't be checked is never called a pass.
7. The test never exits with 0 if a pattern wasn't tried.
8. A run with pauses is never ok if only the link kept its buffer from running dry, at a pause or in a stall, within README.md's limits.
9. A buffer or pause given as an answer was really run `--repeat` times, and every run of its search at it or at an easier value was ok.
10. A search never hides changed data or a crash, whichever value it came at.
11. The test has exited within two seconds of its `--limit`.
12. A test that's done before its limit ends at once, with the report and exit code that it would have had with no limit.
13. If the command that I gave crashes during a run with pauses, that run is ENDED EARLY.
14. An engine that always writes large blocks as fast as they're read loses no pass to the rules on stalls and slow engines.

Rules 5 and 11 have limits, which README.md gives. Where the rules clash, 2 and 10 come before 11, and 11 comes before 12.

## Other rules
These are the ones that neither SPEC.md nor README.md gives.

### Starting and ending the engine
- The engine's input is /dev/null, and its errors go to ours.
- Playback begins when the buffer first fills. The engine has `--startup` plus the buffer's length for that.
- A run can't begin if the engine won't start, ends before the buffer has filled or is too slow to fill it. It has no row, even if the engine crashed, so rule 13 doesn't cover it. Standard error names its pattern and the reason, with any signal or exit code, and that pattern has no answer line.
- A command that's still dumping its core when the run is over has crashed, though if it has to be killed, the report gives signal 9. In an undisturbed run, only the end of the output counts.
- If the command's own process is still running after a run, all of the engine's processes get SIGTERM, and SIGKILL a second later. One whose output has closed first gets a second to exit by itself, which `--limit` can cut to 100 ms.
- After Ctrl-C, or any other fatal signal that can be caught, there's no report. The engine is resumed and ended, and the test ends by that signal. SIGINT, SIGTERM, SIGHUP, SIGQUIT and SIGXCPU stay ignored if they were when it started.

### Pauses
- Even an orphan, or a process that left its group, is frozen. Each is stopped only once its parent has stopped, and is resumed before it. It only counts as stopped if all of its threads are.
- A pause's planned length counts from when the last process was told to stop. It runs over by the time that it takes to look at the engine's threads, and one that's shorter than 100 ms may be drawn out to that while the system confirms the stop. A gap counts from the real end of the pause before it.

### The buffer and the link
- All counts are in frames, which have one sample for each channel.
- During a dropout the listener hears silence, until a look at the stream finds all the frames that are due. Late samples are played late, and never thrown away.
- A needed size is for a buffer that starts full. The trace was recorded with the buffer that was given, which held the engine back whenever it was full. So after several dropouts the figure is on the safe side: five pauses of 150 ms on a 100 ms buffer "need" 350 ms, where 151 ms would do. And a frame can't cover time from before it was seen, so the figure may be up to one `--period` high.
- A refill is timed from the end of the last pause until the buffer is within one `--period` of full. "not full" means that it wasn't by the end of the run, which alone is no fault.
- The unaided buffer gets even a block that the engine had ready when it was resumed. It also gets what was written just before the freeze, if it had room for that. Up to one `--period` of doubt goes against the engine.
- The engine owes what the buffer gets from the link in a stall, until it has written that much more than was played, or has filled the link. So stalls add up, with each other and with pauses. The report gives the most that the buffer would have been short of.
- The listener's buffer gets what was waiting in the link, but the link never counts for more than its size. Whatever an engine has written since it last fell behind is taken to have been in the link too. So one that stalls long after a pause, with the link only partly full, may be a DROPOUT where the link would just have carried it.

### Comparing samples
- Samples are compared bit for bit, by their place in the stream. So after a skipped frame, all that follow may count as changed.
- If the first frame that differs came before the run's first pause, the engine doesn't repeat itself. The report gives that frame, and the run is UNCHECKED unless it has another fault. For rule 2, a frame only counts as waiting if all of it was in the link, and the engine was seen to stop.
- A run with pauses is over once it has read as much as the undisturbed runs did, leaving aside what waited in the link. They allow for the last repeat's lead, and for an overrun of 1 ms for each gap in a burst. Adding a longer pattern makes them longer.
- A fast engine can get one link further ahead of playback at each pause. To compare that sound, an undisturbed run reads on after playing: a link's worth for each pause of the longest burst, for at most the run's length again. If the engine's sound ends too soon for that, a run can be UNCHECKED.

### Searches
- A search's values are positive, and a buffer that `--period` forbids is left out. If any pattern has no values, nothing is run. Like the other times, `--step` is from 100us to 24h.
- A search tries the easiest value first, and ends if that fails. Then it keeps trying the middle of the values that are left. A value's repeats begin again from `--lead`, and it fails at its first run that isn't ok, even if that's only UNCHECKED.
- A run at a tried buffer goes by that buffer in everything: its default watch, its time to start and its verdict. The undisturbed runs and the report's heading go by `-b`.
- An answer gives a pause as it was planned, which is a little shorter than those that were measured.

### `--limit`
- At the limit, a pause ends at once, and a run that hadn't filled its buffer has no row.
- A run that had played to its end by the limit counts in full, even if its engine was still being ended. If that was the last run, the test isn't out of time.

### What's printed
- The report lists a run's first ten dropouts, and counts them all. Its times are rounded up to 0.1 ms.
- A search's dropouts are only spelled out for the run that its answer line cites, so for none if it's unfinished. Those of the undisturbed runs always are, and with `--brief` standard error gets a line for each of those runs that had one.
- The report's last line counts each pattern that wasn't finished as not tried, even if some of its runs were made, unless it has an answer line.
- The test counts as held up if it woke 5 ms late or more, or late enough to explain a dropout. The verdict stands.
- The undisturbed runs of an engine that's slower than playback can still be ok.
- The advice to try `--pipe` is given once. The small writes may be in any run, and a buffer "runs short" if any ran dry or was carried by the link, or the engine is slower than playback. So a search's own dropouts bring it on too.
