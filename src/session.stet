// A whole test: two undisturbed runs, and then a fresh run of the engine for each pattern.
import ./audio { due_by }
import ./buffer { silence_in_replay }
import ./engine { Ending }
import ./listener { Pause, Recording, Script }
import ./pattern { Pattern }
import ./plan { Plan }
import ./samples { Comparison, Reference }
import ./verdict { Verdict }

// What's kept of one run. An undisturbed one has no pattern.
pub type Trial {
  pub readonly pattern: Pattern?,
  pub readonly verdict: Verdict,
  pub readonly pauses: List<Pause>,
  pub readonly frames_read: Size,  // those received, and any that were still on their way
  pub readonly received: Size,
  pub readonly played: Size,
  pub readonly buffered: Size,
  pub readonly needed: Size,
  pub readonly refill: Duration?,  // from the end of the last pause until the buffer was full again
  pub readonly longest_stall: Duration,
}
  claim @received == @played + @buffered

  // A pause is never blamed for a frame that was received before it, or was waiting in the link.
  claim if @verdict.change is some(change) {
    @pauses.first() is some(first) and change.first >= first.written
  }

pub data Results { trials: List<Trial>, untried: Untried? = none }

// The run with the `first` of these patterns couldn't begin, so the test went no further.
pub data Untried { count: Size, first: Pattern, reason: listener.Failure }

// The engine ended by itself in an undisturbed run, after this many frames.
pub data TooShort { frames: Size, ending: Ending }

// A trial's figures and its dropouts are those of this recording.
spec fn has_figures_of(trial: Trial, recording: Recording) -> Bool {
  playback = recording.playback
  trace = playback.buffer.trace
  trial.frames_read == playback.samples.size / playback.format.frame_bytes()
    and trial.received == playback.buffer.received
    and trial.played == playback.buffer.played
    and trial.pauses == playback.pauses
    and (every size: Size {
      (silence_in_replay(trace, size) == 0) == (size >= trial.needed)
    })
    and trial.verdict.dropouts.sum(dropout => dropout.frames)
      == silence_in_replay(trace, playback.buffer.capacity)
    and trial.verdict.has(:dropout) == (trial.needed > playback.buffer.capacity)
    and trial.verdict.has(:ended_early) == playback.is_closed
}

// Leaving the samples aside, the run was made in full and nothing went wrong.
spec fn went_well(recording: Recording, pattern: Pattern?, watch: Duration) -> Bool {
  playback = recording.playback
  playback.unaided.silent == 0
    and not playback.is_closed
    and playback.pauses.size >= (pattern?.count else 0)
    and playback.pauses.all(pause => pause.was_confirmed)
    and (playback.pauses.last() is none
      or playback.pauses.last() is some(last)
        and playback.buffer.received > last.received + recording.link_frames
        and playback.unaided.received >= due_by(playback.format, last.end + watch))
}

spec fn is_undisturbed_trial(trial: Trial, own: Recording, plan: Plan) -> Bool {
  opaque
  has_figures_of(trial, own)
    and trial.pattern is none
    and not trial.verdict.has(:changed_data)
    and (trial.verdict.outcome() is :passed) == went_well(own, none, plan.watch)
}

// It's judged by its own recording, against those of the two undisturbed runs.
spec fn is_paused_trial(
  trial: Trial,
  own: Recording,
  first: [u8],
  second: [u8],
  plan: Plan,
) -> Bool {
  opaque
  heard = own.playback.samples
  frame_bytes = plan.setup.format.frame_bytes()
  has_figures_of(trial, own)
    and trial.verdict.has(:changed_data)
      == (samples.is_changed(heard, first, second, frame_bytes)
        and trial.pauses.first() is some(pause)
        and samples.agree(heard, first, pause.written * frame_bytes))
    and (trial.verdict.outcome() is :passed)
      == (went_well(own, trial.pattern, plan.watch)
        and samples.is_unchanged(heard, first, second, frame_bytes))
}

// Each trial is a true account of its own run.
spec fn match_their_runs(trials: [Trial], plan: Plan) -> Bool {
  runs = listener.record.calls
  2 <= trials.size <= runs.size
    and runs[0].result is some(first)
    and is_undisturbed_trial(trials[0], first, plan)
    and runs[1].result is some(second)
    and is_undisturbed_trial(trials[1], second, plan)
    and every at in 2..trials.size {
      runs[at].result is some(own)
        and trials[at].pattern == plan.patterns.get(at - 2)
        and is_paused_trial(trials[at], own, first.playback.samples, second.playback.samples, plan)
    }
}

spec fn is_watched_if_ok(trial: Trial, plan: Plan) -> Bool {
  opaque
  if trial.verdict.outcome() is :passed and trial.pauses.last() is some(last) {
    trial.received >= due_by(plan.setup.format, last.end + plan.watch)
  }
}

pub fn run(plan: Plan) -> Results {
  // The engine runs twice undisturbed, and then with each pattern in turn.
  claim before listener.record(setup, script) {
    setup == plan.setup and script.pattern == plan.patterns.get(listener.record.calls.size - 2)
  }

  // The pauses begin when they were asked to, and are watched for as long.
  claim before listener.record(_, script) {
    script.pattern is none or (script.lead == plan.lead and script.watch == plan.watch)
  }

  // Every pattern has a trial, up to one whose run couldn't begin. None is tried after that.
  claim if succeeds {
    if result.untried is some(untried) {
      untried.count > 0
        and result.trials.size + untried.count == 2 + plan.patterns.size
        and plan.patterns.get(result.trials.size - 2) == untried.first
    } else {
      result.trials.size == 2 + plan.patterns.size
    }
  }

  claim if succeeds and result.untried is not none {
    listener.record.calls.size == result.trials.size + 1 and listener.record failed _
  }

  claim if succeeds { match_their_runs(result.trials, plan) }

  claim if succeeds and result.untried is none { listener.record.calls.size == result.trials.size }

  // Once a run with pauses has been tried, only an interruption can lose the results.
  claim if fails {
    listener.record.calls.size <= 2 or listener.record failed :interrupted
  }

  // Nobody is told that a run was ok unless it got all the sound that they asked to have watched.
  claim if succeeds {
    every trial in result.trials { is_watched_if_ok(trial, plan) }
  }

  var trials = List<Trial>()
  reference = make_reference(plan, edit trials)

  // A run reads no further than the reference goes, since the rest couldn't be compared.
  max_frames = min(plan.max_frames(), reference.frames)
  extra_frames = reference.frames - max_frames
  for at, pattern in plan.patterns {
    invariant trials.size == listener.record.calls.size == 2 + at and match_their_runs(trials, plan)
    invariant every trial in trials { is_watched_if_ok(trial, plan) }

    script = Script { lead: plan.lead, pattern, watch: plan.watch, max_frames, extra_frames }
    recording = listener.record(plan.setup, script) catch reason {
      if reason is :interrupted { fail reason }
      untried = Untried { count: plan.patterns.size - at, first: pattern, reason }
      return Results { trials, untried }
    }

    trial = summarize_paused(recording, pattern, reference, plan)
    prove is_watched_if_ok(trial, plan)
    trials.push(trial)
  }

  Results { trials }
}

fn make_reference(plan: Plan, edit trials: List<Trial>) -> Reference {
  proved require trials.is_empty()
  claim listener.record.calls.size <= 2
  claim every trial in trials { is_watched_if_ok(trial, plan) }
  claim if succeeds {
    runs = listener.record.calls
    trials.size == runs.size == 2
      and runs[0].result is some(first)
      and is_undisturbed_trial(trials[0], first, plan)
      and runs[1].result is some(second)
      and is_undisturbed_trial(trials[1], second, plan)
      and result.samples == first.playback.samples
      and result.second == second.playback.samples
      and result.frame_bytes == plan.setup.format.frame_bytes()
  }

  first = record_undisturbed(plan)
  second = record_undisturbed(plan)

  // These two define the right samples, so only their playback is judged.
  trials.push(summarize(first, none, :same, plan))
  trials.push(summarize(second, none, :same, plan))

  frame_bytes = plan.setup.format.frame_bytes()
  Reference(first.playback.samples, second.playback.samples, frame_bytes)
}

fn record_undisturbed(plan: Plan) -> Recording {
  script = Script {
    lead: plan.longest_run(),
    max_frames: plan.max_frames(),
    extra_frames: plan.most_ahead(),
  }

  recording = listener.record(plan.setup, script)
  if recording.playback.is_closed {
    fail TooShort { frames: recording.playback.buffer.received, ending: recording.ending }
  }

  recording
}

fn summarize_paused(
  recording: Recording,
  pattern: Pattern,
  reference: Reference,
  plan: Plan,
) -> Trial {
  proved require reference.frame_bytes == plan.setup.format.frame_bytes()
  claim is_paused_trial(result, recording, reference.samples, reference.second, plan)
  claim result.pattern == pattern
  claim if recording.playback.format == plan.setup.format { is_watched_if_ok(result, plan) }

  summarize(recording, pattern, reference.judge(recording.playback.samples), plan)
}

fn summarize(recording: Recording, pattern: Pattern?, comparison: Comparison, plan: Plan) -> Trial {
  // No frame is reported as received that wasn't read.
  claim result.received <= result.frames_read

  // Nobody is told that their buffer was big enough for a run that dropped out, or the reverse.
  claim (result.needed > recording.playback.buffer.capacity) == result.verdict.has(:dropout)

  // The needed size covers every pause, for as long as it really lasted.
  claim every pause in result.pauses {
    result.needed >= due_by(recording.playback.format, pause.length())
  }

  claim has_figures_of(result, recording) and result.pattern == pattern
  claim if recording.playback.format == plan.setup.format { is_watched_if_ok(result, plan) }
  claim if result.verdict.change is some(change) { comparison == :changed(change) }
  claim result.verdict.has(:changed_data)
    == (comparison is :changed(change)
      and result.pauses.first() is some(first)
      and change.first >= first.written)

  claim (result.verdict.outcome() is :passed)
    == (went_well(recording, pattern, plan.watch) and comparison is :same)

  playback = recording.playback
  buffer = playback.buffer

  // An engine that keeps its own time hovers just below full, so within a period counts as full.
  margin = plan.setup.format.frames_in(plan.setup.period)
  Trial {
    pattern,
    verdict: verdict.judge(recording, pattern?.count else 0, plan.watch, comparison),
    pauses: playback.pauses,
    frames_read: playback.frames_read(),
    received: buffer.received,
    played: buffer.played,
    buffered: buffer.buffered,
    needed: buffer.needed(),
    refill: if playback.pauses.last() is some(last) {
      buffer.refill_time(last.end, margin)
    } else {
      none
    },
    longest_stall: playback.longest_stall,
  }
}
