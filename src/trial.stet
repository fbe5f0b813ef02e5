// Sums one run's recording up as its verdict and its figures, so that its samples needn't be kept.
import ./audio { due_by }
import ./baseline { Baseline }
import ./buffer { silence_in_replay }
import ./engine { is_a_crash }
import ./listener { Recording }
import ./plan { Attempt, Plan }
import ./playback { Pause }
import ./samples
import ./verdict { Verdict, has_ended_early }

// What's kept of one run. An undisturbed one has no attempt.
pub type Trial {
  pub readonly attempt: Attempt?,
  pub readonly verdict: Verdict,
  pub readonly pauses: List<Pause>,
  pub readonly frames_read: Size,  // those received, and any that were still on their way
  pub readonly received: Size,
  pub readonly played: Size,
  pub readonly buffered: Size,
  pub readonly needed: Size,
  pub readonly refill: Duration?,  // from the end of the last pause until the buffer was full again
  pub readonly longest_holdup: Duration,
  pub readonly write_bytes: Size?,  // how much the engine wrote at a time, on average
}
  claim @received == @played + @buffered

  // A pause is never blamed for a frame that was received before it, or was waiting in the link.
  claim if @verdict.change is some(change) {
    @pauses.first() is some(first) and change.first >= first.written
  }

// The undisturbed runs define the right samples, so only their playback is judged.
pub fn summarize_undisturbed(recording: Recording, plan: Plan) -> Trial {
  claim is_undisturbed_trial(result, recording, plan) and result.attempt is none
  claim if recording.playback.format == plan.setup.format { is_watched_if_ok(result, plan) }

  summarize_playback(recording, none, plan)
}

pub fn summarize_paused(
  recording: Recording,
  attempt: Attempt,
  baseline: Baseline,
  plan: Plan,
) -> Trial {
  proved require baseline.reference.frame_bytes == plan.setup.format.frame_bytes()
  claim is_paused_trial(result, recording, baseline, plan)
  claim result.attempt == attempt and result.verdict.is_cut_short() == recording.is_cut_short
  claim if recording.playback.format == plan.setup.format { is_watched_if_ok(result, plan) }
  claim if result.verdict.change is some(change) {
    baseline.reference.judge(recording.playback.samples) == :changed(change)
  }

  var trial = summarize_playback(recording, attempt, plan)
  trial.verdict.check_against(baseline, recording.playback)
  trial
}

fn summarize_playback(recording: Recording, attempt: Attempt?, plan: Plan) -> Trial {
  // No frame is reported as received that wasn't read.
  claim result.received <= result.frames_read

  // Nobody is told that their buffer was big enough for a run that dropped out, or the reverse.
  claim (result.needed > recording.playback.buffer.capacity) == result.verdict.has(:dropout)

  // The needed size covers every pause, for as long as it really lasted.
  claim every pause in result.pauses {
    result.needed >= due_by(recording.playback.format, pause.length())
  }

  claim has_figures_of(result, recording) and result.attempt == attempt
  claim if recording.playback.format == plan.setup.format { is_watched_if_ok(result, plan) }
  claim not result.verdict.has(:changed_data)
  claim (result.verdict.outcome() is :passed)
    == went_well(recording, attempt, plan.watch_of(attempt))

  playback = recording.playback
  buffer = playback.buffer
  Trial {
    attempt,
    verdict: verdict.judge(recording, attempt?.pattern.count else 0, plan.watch_of(attempt)),
    pauses: playback.pauses,
    frames_read: playback.frames_read(),
    received: buffer.received,
    played: buffer.played,
    buffered: buffer.buffered,
    needed: buffer.needed(),
    refill: if playback.pauses.last() is some(last) {
      buffer.refill_time(last.end, plan.setup.margin())
    } else {
      none
    },
    longest_holdup: playback.longest_holdup,
    write_bytes: recording.write_bytes,
  }
}

// A trial's figures and its dropouts are those of this recording.
spec fn has_figures_of(trial: Trial, recording: Recording) -> Bool {
  playback = recording.playback
  trace = playback.buffer.trace
  trial.frames_read == playback.samples.size / playback.format.frame_bytes()
    and trial.received == playback.buffer.received
    and trial.played == playback.buffer.played
    and trial.pauses == playback.pauses
    and (every size: Size {
      (silence_in_replay(trace, size) == 0) == (size >= trial.needed)
    })
    and trial.verdict.dropouts.sum(dropout => dropout.frames)
      == silence_in_replay(trace, playback.buffer.capacity)
    and trial.verdict.has(:dropout) == (trial.needed > playback.buffer.capacity)
    and trial.verdict.has(:ended_early) == has_ended_early(recording, trial.attempt is not none)
    and trial.verdict.is_cut_short() == recording.is_cut_short
}

// Leaving the samples aside, the run was made in full and nothing went wrong.
spec fn went_well(recording: Recording, attempt: Attempt?, watch: Duration) -> Bool {
  playback = recording.playback
  playback.unaided.silent == 0
    and playback.stalls.shortfall == 0
    and not has_ended_early(recording, attempt is not none)
    and not recording.is_cut_short
    and playback.pauses.size >= (attempt?.pattern.count else 0)
    and playback.pauses.all(pause => pause.was_confirmed)
    and (playback.pauses.last() is none
      or playback.pauses.last() is some(last)
        and playback.buffer.received > last.received + recording.link_frames
        and playback.unaided.received >= due_by(playback.format, last.end + watch))
}

pub spec fn is_undisturbed_trial(trial: Trial, own: Recording, plan: Plan) -> Bool {
  opaque
  has_figures_of(trial, own)
    and trial.attempt is none
    and not trial.verdict.has(:changed_data)
    and (trial.verdict.outcome() is :passed) == went_well(own, none, plan.watch_of(none))
}

// It's judged by its own recording, against those of the two undisturbed runs.
pub spec fn is_paused_trial(trial: Trial, own: Recording, baseline: Baseline, plan: Plan) -> Bool {
  opaque
  heard = own.playback.samples
  first = baseline.reference.samples
  second = baseline.reference.second
  frame_bytes = plan.setup.format.frame_bytes()
  has_figures_of(trial, own)
    and (trial.verdict.has(:ended_early) or not is_a_crash(own.ending))
    and trial.verdict.has(:changed_data)
      == (samples.is_changed(heard, first, second, frame_bytes)
        and trial.pauses.first() is some(pause)
        and samples.agree(heard, first, pause.written * frame_bytes))
    and (trial.verdict.outcome() is :passed)
      == (went_well(own, trial.attempt, plan.watch_of(trial.attempt))
        and not baseline.is_slow
        and samples.is_unchanged(heard, first, second, frame_bytes))
}

pub spec fn is_watched_if_ok(trial: Trial, plan: Plan) -> Bool {
  opaque
  if trial.verdict.outcome() is :passed and trial.pauses.last() is some(last) {
    trial.received >= due_by(plan.setup.format, last.end + plan.watch_of(trial.attempt))
  }
}
