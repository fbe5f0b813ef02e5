# Notes

## Open questions
SPEC.md is a brief, so these were decided here. The owner may want them otherwise.

- **How does an engine hand over its sound?** It writes raw, interleaved samples to standard output. One that only talks to ALSA, JACK or PipeWire can't be tested.
- **What is a sample?** All counts are in frames, which have one sample for each channel.
- **What if the engine's sound differs between undisturbed runs,** as unseeded noise does? Then a change can't be blamed on a pause. Only the part that two undisturbed runs agree on is compared, and the run isn't called a pass.
- **What size did a trace "need"?** The smallest buffer that, starting full, plays that very trace with no silence. The trace was recorded with the buffer that was given, which held the engine back whenever it was full. So after several dropouts the figure is on the safe side, and a run with a larger buffer may need less.

## Rules that must always hold
1. No sample is lost or made up: the samples received equal those played plus those still buffered.
2. I'm told of a dropout exactly when the buffer ran dry, and of changed data exactly when a sample differs. One is never reported as the other.
3. The buffer size that I'm told a trace needed would have played it with no dropout, and one frame less wouldn't have.
4. A verdict goes by how long the pauses really lasted, and not by how long they were meant to.
5. My engine is never left frozen or running after the test exits, however it exits.
6. A run that couldn't be checked is never called a pass.
