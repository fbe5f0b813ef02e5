// Runs the engine once, and plays what it writes through the model buffer in real time, while
// it freezes and resumes the engine.
import ./audio { due_by }
import ./buffer { Buffer }
import ./engine { Activity, Ending, Engine, Failure }
import ./playback { Playback, are_as_measured, make_pause }
import ./reading { empty_link, holds_all_that_was_read, read_until, wait_for_output }
import ./setup { Script, Setup }

pub data Recording {
  playback: Playback,
  link_frames: Size,
  write_bytes: Size?,  // how much the engine wrote at a time, on average
  ending: Ending,
  is_cut_short: Bool,  // whether it was still going at the deadline
}

pub fn record(setup: Setup, script: Script) -> Recording {
  // Whatever happens in the run, an engine that was started is stopped, and one that was frozen is
  // resumed.
  claim after Engine.start returned :started { Engine.stop called }
  claim after Engine.freeze returned _ { Engine.resume called }

  claim if succeeds { is_true_record(result.playback, setup) }
  claim if succeeds {
    last Engine.stop returned stopped
      and (stopped is not :ended(_) or stopped == :ended(result.ending))
  }

  // No engine is started once the time is up, and no run is said to be out of time before that.
  claim before Engine.start() { last Setup.time_left(setup) returned left and left > 0s }
  claim if fails :out_of_time or (succeeds and result.is_cut_short) { saw_time_run_out(setup) }

  // The claims on these functions cover every read, every step of the trace and every freeze.
  claim never uses Engine.read except [read_until, empty_link, Playback.step]
  claim never uses Buffer.advance except [Playback.step]
  claim never uses Engine.freeze except [make_pause]

  if setup.time_left() <= 0s { fail Failure.out_of_time }

  // Growing the list during playback would hold the listener up. And running out of memory exits at
  // once, so it had better happen while there's no engine to stop.
  var space = List<u8>()
  space.reserve(script.most_frames() * setup.format.frame_bytes())

  match Engine.start() {
    :started => {}
    :failed(reason) => fail Failure.not_started(reason)
    :timed_out | :canceled | :malformed => fail Failure.interrupted
  }

  heard = listen(setup, script, space) catch e {
    _ = stop_engine()
    fail e
  }

  is_cut_short = setup.time_left() <= 0s
  write_bytes = if Engine.measure_writes() is :bytes(mean) { mean } else { none }
  ending = stop_engine()
  playback = heard else fail Failure.ended_unheard(ending)
  Recording { playback, link_frames: setup.link_frames, write_bytes, ending, is_cut_short }
}

// It's played as it was set up, and holds just what was read. Each freeze is on record as the pause
// that was measured.
spec fn is_true_record(playback: Playback, setup: Setup) -> Bool {
  playback.format == setup.format
    and playback.buffer.capacity == due_by(setup.format, setup.buffer)
    and holds_all_that_was_read(playback.samples)
    and playback.pauses.size == Engine.freeze.calls.size
    and are_as_measured(playback.pauses)
}

spec fn saw_time_run_out(setup: Setup) -> Bool {
  any Setup.time_left(given) returned left { given == setup and left <= 0s }
}

fn stop_engine() -> Ending {
  if as_cleanup(() => Engine.stop()) is :ended(ending) { ending } else { :unknown }
}

// Returns none if the engine's output ended before playback could begin.
fn listen(setup: Setup, script: Script, take space: List<u8>) -> Playback? {
  proved require space.is_empty()
  claim after Engine.freeze returned _ { Engine.resume called }
  claim if succeeds and result is some(heard) { is_true_record(heard, setup) }
  claim if fails :out_of_time { saw_time_run_out(setup) }

  var playback = try fill(setup, space)
  time_allowed = setup.deadline - playback.began
  var expected_by = 0s, turn_ends = script.lead
  playback.step(playback.frames_allowed(script))
  loop {
    invariant is_true_record(playback, setup)

    now = playback.buffer.time()
    playback.note_holdup(now - expected_by)
    if playback.is_closed or playback.frames_read() >= playback.frames_allowed(script) { break }
    if now >= time_allowed { break }

    if now >= turn_ends {
      pattern = script.pattern else break
      if playback.pauses.size == pattern.count { break }
      pause = playback.pause(pattern.length, setup.deadline, script)

      // This counts from the real end, so a pause that overran doesn't eat into the next gap.
      is_last = playback.pauses.size == pattern.count
      turn_ends = pause.end + if is_last { script.watch } else { pattern.gap }
      expected_by = pause.end
      continue
    }

    expected_by = min(now + setup.period, min(turn_ends, time_allowed))
    if playback.unaided.buffered == playback.unaided.capacity {
      sleep(expected_by - now)

      // There may be sound in the link, behind which the engine could stall unheard.
      activity: Activity = if script.pattern is none { :unknown } else { check_activity() }
      playback.step(playback.frames_allowed(script), activity)
    } else {
      // The link is small, so an engine could only refill slowly if it was read once a period.
      wait_for_output(expected_by - now)
      playback.step(playback.frames_allowed(script))
    }
  }

  if script.pattern is none and script.extra_frames > 0 {
    playback.read_on(script.most_frames(), min(script.lead, setup.time_left()))
  }

  playback
}

// Reads until the buffer is full for the first time.
fn fill(setup: Setup, take samples: List<u8>) -> Playback? {
  proved require samples.is_empty()
  claim if succeeds and result is some(heard) { is_true_record(heard, setup) }
  claim if fails :out_of_time { saw_time_run_out(setup) }

  wanted = setup.capacity() * setup.format.frame_bytes()

  // An engine that keeps its own time needs the buffer's length just to fill it.
  patience = setup.startup + setup.buffer
  match read_until(edit samples, wanted, min(patience, setup.time_left())) {
    :complete => {}
    :closed => return none
    :late if setup.time_left() <= 0s => fail Failure.out_of_time
    :late => fail Failure.too_slow_to_start(patience)
  }

  Playback(setup, samples)
}

fn sleep(time: Duration) {
  claim if fails { fails :interrupted }

  if Timer.sleep(time) is not :woke { fail Failure.interrupted }
}

fn check_activity() -> Activity {
  claim if fails { fails :interrupted }

  :seen(activity) = Engine.check_activity() else fail Failure.interrupted
  activity
}
