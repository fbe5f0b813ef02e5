// Decides and words what standard error says of a test: why it stopped, and what its report or its
// answers could leave the reader unaware of.
import ./engine { Ending, Failure }
import ./link { LinkKind }
import ./plan { Plan }
import ./results { Results }
import ./setup { Setup }

pub const slow_engine: LogLine =
  "the engine is slower than playback, as neither undisturbed run kept its buffer full"

const small_writes: LogLine =
  "the engine's writes are too small for the link, which may have held it back, so try --pipe"

pub fn about(setup: Setup, results: Results, link: LinkKind, is_brief: Bool) -> List<LogLine> {
  var lines = List<LogLine>()
  if results.untried is some(untried) {
    lines.push(match untried.reason {
      :out_of_time => explain(untried.reason)
      else => "couldn't try {untried.first}: {explain(untried.reason)}"
    })
  }

  // The answers wouldn't show this fault, and a search's log leaves these runs out.
  for trial in results.trials {
    if is_brief and trial.attempt is none and trial.verdict.has(:dropout) {
      lines.push("an undisturbed run had a DROPOUT")
    }
  }

  if results.is_slow { lines.push(slow_engine) }
  if link is :socket and may_need_a_pipe(setup, results) { lines.push(small_writes) }
  lines
}

// Whether the engine makes small writes, and its sound didn't always come in time.
fn may_need_a_pipe(setup: Setup, results: Results) -> Bool {
  results.trials.any(trial => trial.write_bytes is some(bytes) and is_small_write(setup, bytes))
    and (results.is_slow or results.trials.any(trial => trial.verdict.ran_short()))
}

// A socket holds only a few writes, however small, and each takes some microseconds to pass on. So
// writes like these may not refill a buffer in time.
fn is_small_write(setup: Setup, bytes: Size) -> Bool {
  frame_bytes = setup.format.frame_bytes()
  bytes <= setup.format.frames_in(1ms) * frame_bytes / 2
    and bytes < setup.link_frames * frame_bytes / 4
}

pub fn explain(failure: Failure) -> LogLine {
  match failure {
    :not_started(reason) => "the engine didn't start: {reason}"
    :ended_unheard(ending) =>
      "the engine's sound ended before it had filled the buffer, with {ending}"
    :too_slow_to_start(waited) => "the engine hadn't filled the buffer after {waited}"
    :out_of_time => "out of time"
    :interrupted => "interrupted"
  }
}

pub fn too_short(plan: Plan, frames: Size, ending: Ending) -> LogLine {
  played = plan.setup.format.time_of(frames)
  wanted = plan.setup.buffer + plan.longest_run()
  "the engine's sound ended after {played}, with {ending}, but the test needs {wanted}"
}
