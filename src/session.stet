// A whole test: two undisturbed runs, and then a fresh run of the engine for each pattern.
import ./audio { due_by }
import ./engine { Ending }
import ./listener { Pause, Recording, Script, Setup }
import ./pattern { Pattern }
import ./samples { Comparison, Reference }
import ./verdict { Verdict }

pub data Plan { setup: Setup, patterns: List<Pattern>, lead: Duration, watch: Duration }

// Each pause and gap runs a little over. Without room for that, a long burst would use up the
// undisturbed runs' samples before it was done.
const overrun_allowance = 1ms

// How long the longest run plays. The undisturbed ones play for that long too.
pub fn Plan.longest_run(self) -> Duration {
  lengths = @patterns.map(pattern => pattern.duration() + overrun_allowance * (pattern.count - 1))
  @lead + (lengths.max() else 0s) + @watch
}

// What's kept of one run. An undisturbed one has no pattern.
pub type Trial {
  pub readonly pattern: Pattern?,
  pub readonly verdict: Verdict,
  pub readonly pauses: List<Pause>,
  pub readonly received: Size,
  pub readonly played: Size,
  pub readonly buffered: Size,
  pub readonly needed: Size,
  pub readonly refill: Duration?,  // from the end of the last pause until the buffer was full again
  pub readonly longest_stall: Duration,
}
  claim @received == @played + @buffered

pub data Results { trials: List<Trial>, link_frames: Size }

// The engine ended by itself in an undisturbed run, after this many frames.
pub data TooShort { frames: Size, ending: Ending }

pub fn run(plan: Plan) -> Results {
  var trials = List<Trial>()
  (reference, link_frames) = make_reference(plan, edit trials)
  for pattern in plan.patterns {
    // It reads no further than the reference goes, since the rest couldn't be compared.
    script = Script { lead: plan.lead, pattern, watch: plan.watch, max_frames: reference.frames }
    recording = listener.record(plan.setup, script)
    comparison = reference.judge(recording.playback.samples)
    trials.push(summarize(recording, pattern, comparison, plan.setup))
  }

  Results { trials, link_frames }
}

fn make_reference(plan: Plan, edit trials: List<Trial>) -> (Reference, Size) {
  first = record_undisturbed(plan)
  second = record_undisturbed(plan)

  // These two define the right samples, so only their playback is judged.
  trials.push(summarize(first, none, :same, plan.setup))
  trials.push(summarize(second, none, :same, plan.setup))

  link_frames = first.link_frames
  frame_bytes = plan.setup.format.frame_bytes()
  (Reference(first.playback.samples, second.playback.samples, frame_bytes), link_frames)
}

fn record_undisturbed(plan: Plan) -> Recording {
  length = plan.longest_run()
  max_frames = plan.setup.capacity() + plan.setup.format.frames_in(length)
  recording = listener.record(plan.setup, Script { lead: length, max_frames })
  if recording.playback.is_closed {
    fail TooShort { frames: recording.playback.buffer.received, ending: recording.ending }
  }

  recording
}

fn summarize(
  recording: Recording,
  pattern: Pattern?,
  comparison: Comparison,
  setup: Setup,
) -> Trial {
  // What's reported as received is all the whole frames that were read.
  claim result.received == recording.playback.samples.size / recording.playback.format.frame_bytes()

  // Nobody is told that their buffer was big enough for a run that dropped out, or the reverse.
  claim (result.needed > recording.playback.buffer.capacity) == result.verdict.has(:dropout)

  // The needed size covers every pause, for as long as it really lasted.
  claim every pause in result.pauses {
    result.needed >= due_by(recording.playback.format, pause.length())
  }

  playback = recording.playback
  buffer = playback.buffer

  // An engine that keeps its own time hovers just below full, so within a period counts as full.
  margin = setup.format.frames_in(setup.period)
  Trial {
    pattern,
    verdict: verdict.judge(recording, pattern?.count else 0, comparison),
    pauses: playback.pauses,
    received: buffer.received,
    played: buffer.played,
    buffered: buffer.buffered,
    needed: buffer.needed(),
    refill: if playback.pauses.last() is some(last) {
      buffer.refill_time(last.end, margin)
    } else {
      none
    },
    longest_stall: playback.longest_stall,
  }
}
