// Decides what a recording shows. It goes by what was measured. Of the plan, it only uses the
// number of pauses and the time to watch after them, to tell whether the run was made in full.
import ./audio { due_by }
import ./baseline { Baseline }
import ./buffer { Dropout }
import ./engine { Ending, is_a_crash }
import ./listener { Recording }
import ./playback { Playback }
import ./samples { Change }

pub data Verdict {
  dropouts: List<Dropout>,
  change: Change?,
  early_end: EarlyEnd?,
  doubts: List<Doubt>,
}

pub type EarlyEnd =
  | closed(Ending)
  | crashed(Ending)               // The run was over before its output had been read to the end.
  | stopped(quiet_for: Duration)  // It has hung, or the process that made the sound has died.

const quiet_limit = 500ms

// For claims: only a run with pauses is judged by more than its output.
pub spec fn has_ended_early(recording: Recording, has_pauses: Bool) -> Bool {
  playback = recording.playback
  end = playback.buffer.time()
  has_stopped = playback.buffer.silent > 0
    and playback.buffer.buffered == 0
    and end - playback.quiet_since >= 500ms
    and end - (playback.pauses.last()?.end else 0s) >= 500ms
  playback.is_closed or (has_pauses and (is_a_crash(recording.ending) or has_stopped))
}

// Why a run shows less than it was meant to.
pub type Doubt =
  | not_compared(from_frame: Size)
  | differed_before_pause(frame: Size)  // So the engine doesn't repeat itself.
  | pauses_missed(made: Size)
  | watch_cut_short(missing_frames: Size)
  | out_of_time
  | slower_than_playback
  | not_seen_to_stop
  | nothing_new  // All that was read after the last pause may have been written before it.
  | carried_by_link(silent_frames: Size)  // what the listener would have heard without it
  | carried_through_stall(shortfall: Size)

pub table Fault | label: Str {
  dropout       | "DROPOUT"
  changed_data  | "CHANGED DATA"
  ended_early   | "ENDED EARLY"
}

pub table Outcome | exit_code: u8 {
  passed          | 0
  failed          | 1
  unchecked       | 3
}

// Judges a run by its playback alone. One with pauses is then put through `check_against`.
pub fn judge(recording: Recording, planned_pauses: Size, watch: Duration) -> Verdict {
  spec playback = recording.playback

  // Each fault has its own cause, and no other.
  claim result.has(:dropout) == (playback.buffer.silent > 0)
  claim not result.has(:changed_data)
  claim result.has(:ended_early) == has_ended_early(recording, planned_pauses > 0)
  claim result.is_cut_short() == recording.is_cut_short

  // Its figures are the recording's.
  claim result.dropouts.sum(dropout => dropout.frames) == playback.buffer.silent

  // Nobody is told that their buffer outlasted a pause that was really longer.
  claim every pause in playback.pauses {
    result.dropouts.sum(dropout => dropout.frames)
      >= due_by(playback.format, pause.length()) - playback.buffer.capacity
  }

  // Nobody is told that a run was ok if only the link kept its buffer going: a buffer's worth and
  // what the engine wrote after a pause are enough for all that was played from that pause on.
  claim if result.outcome() is :passed {
    playback.buffer.silent == 0 and every pause in playback.pauses {
      due_by(playback.format, playback.buffer.time()) - due_by(playback.format, pause.start)
        <= playback.buffer.capacity + playback.frames_read() - pause.written
    }
  }

  // A run passes if, and only if, it was carried out in full and nothing went wrong.
  claim (result.outcome() is :passed)
    == (playback.unaided.silent == 0
      and playback.stalls.shortfall == 0
      and not has_ended_early(recording, planned_pauses > 0)
      and not recording.is_cut_short
      and playback.pauses.size >= planned_pauses
      and playback.pauses.all(pause => pause.was_confirmed)
      and if playback.pauses.last() is some(last) {
        playback.buffer.received > last.received + recording.link_frames
          and playback.unaided.received >= due_by(playback.format, last.end + watch)
      } else {
        true
      })

  Verdict {
    dropouts: recording.playback.buffer.dropouts(),
    change: none,
    early_end: find_early_end(recording, planned_pauses),
    doubts: find_doubts(recording, planned_pauses, watch),
  }
}

// Adds what only the undisturbed runs can show: whether the samples changed, and whether the engine
// is slow.
pub fn Verdict.check_against(edit self, baseline: Baseline, playback: Playback) {
  proved require @change is none
  spec judged = baseline.reference.judge(playback.samples)

  // Changed data has its own cause, and has no bearing on the other faults.
  claim @has(:changed_data)
    == (judged is :changed(change)
      and playback.pauses.first() is some(first)
      and change.first >= first.written)
  claim if @change is some(change) { judged == :changed(change) }
  claim @dropouts == old @dropouts and @early_end == old @early_end
  claim @is_cut_short() == (old self).is_cut_short()

  claim (@outcome() is :passed)
    == ((old self).outcome() is :passed and judged is :same and not baseline.is_slow)

  // These are about the engine, and so go before the doubts about this one run.
  var doubts = List<Doubt>()
  if baseline.is_slow { doubts.push(:slower_than_playback) }
  match baseline.reference.judge(playback.samples) {
    :same => {}
    :same_until(frame) => doubts.push(:not_compared(frame))
    :changed(change) if follows_a_pause(playback, change) => @change = change
    :changed(change) => doubts.push(:differed_before_pause(change.first))
  }

  @doubts = doubts + @doubts
}

fn find_early_end(recording: Recording, planned_pauses: Size) -> EarlyEnd? {
  Playback { buffer, pauses, quiet_since, is_closed, .. } = recording.playback
  if is_closed { return :closed(recording.ending) }
  if planned_pauses == 0 { return none }
  match recording.ending {
    :exited(0) | :still_running | :unknown => {}
    :exited(_) | :killed(_) => return :crashed(recording.ending)
  }

  quiet_for = buffer.time() - max(quiet_since, pauses.last()?.end else 0s)
  is_dry = buffer.buffered == 0 and buffer.silent > 0
  if is_dry and quiet_for >= quiet_limit { :stopped(quiet_for) } else { none }
}

fn find_doubts(recording: Recording, planned_pauses: Size, watch: Duration) -> List<Doubt> {
  pauses = recording.playback.pauses
  var doubts = List<Doubt>()
  if recording.is_cut_short {
    doubts.push(:out_of_time)
  } else if pauses.size < planned_pauses {
    doubts.push(:pauses_missed(pauses.size))
  } else if frames_unwatched(recording.playback, watch) is some(missing) {
    doubts.push(:watch_cut_short(missing))
  }

  if not pauses.all(pause => pause.was_confirmed) { doubts.push(:not_seen_to_stop) }
  if pauses.last() is some(last)
      and recording.playback.buffer.received - last.received <= recording.link_frames {
    doubts.push(:nothing_new)
  }

  Playback { buffer, unaided, stalls, .. } = recording.playback
  if buffer.silent == 0 and unaided.silent > 0 { doubts.push(:carried_by_link(unaided.silent)) }
  if unaided.silent == 0 and stalls.shortfall > 0 {
    doubts.push(:carried_through_stall(stalls.shortfall))
  }

  doubts
}

// A frame that was waiting in the link at the first pause came before it.
fn follows_a_pause(playback: Playback, change: Change) -> Bool {
  playback.pauses.first() is some(first) and change.first >= first.written
}

// Pauses that run over can use up the frames that a run may read before the watch is done. It's
// enough that the rest of the watch is in the unaided buffer, since that has been compared and
// can't drop out.
fn frames_unwatched(playback: Playback, watch: Duration) -> Size? {
  last = try playback.pauses.last()
  covered = playback.unaided.received + playback.unaided.silent
  missing = playback.format.frames_in(last.end + watch) - covered
  if missing > 0 and not playback.is_closed { missing } else { none }
}

pub fn Verdict.has(self, fault: Fault) -> Bool {
  match fault {
    :dropout => not @dropouts.is_empty()
    :changed_data => @change is not none
    :ended_early => @early_end is not none
  }
}

pub fn Verdict.faults(self) -> List<Fault> { Fault.all.filter(fault => @has(fault)) }

// Whether the buffer ran dry, or would have but for the link.
pub fn Verdict.ran_short(self) -> Bool {
  @has(:dropout) or @doubts.any(doubt => doubt is :carried_by_link(_) | :carried_through_stall(_))
}

pub fn Verdict.is_cut_short(self) -> Bool { @doubts.has(:out_of_time) }

pub fn Verdict.outcome(self) -> Outcome {
  claim (result is :failed) == (@has(:dropout) or @has(:changed_data) or @has(:ended_early))

  if Fault.all.any(fault => @has(fault)) { return :failed }
  if @doubts.is_empty() { :passed } else { :unchecked }
}

// The outcome of a whole test.
pub fn overall(verdicts: [Verdict]) -> Outcome {
  claim (result is :passed) == verdicts.all(verdict => verdict.outcome() is :passed)
  claim (result is :failed) == verdicts.any(verdict => verdict.outcome() is :failed)

  if verdicts.any(verdict => verdict.outcome() is :failed) { return :failed }
  if verdicts.any(verdict => verdict.outcome() is :unchecked) { :unchecked } else { :passed }
}
