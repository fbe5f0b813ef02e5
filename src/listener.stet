// Runs the engine once, and plays what it writes through the model buffer in real time, while
// it freezes and resumes the engine.
import ./audio { Format, due_by }
import ./buffer { Buffer }
import ./engine { Ending, Engine }
import ./pattern { Pattern }

// How long the system gets to confirm a stop, even if that draws a shorter pause out.
const stop_patience = 100ms

pub data Setup {
  format: Format,
  buffer: Duration,
  link_frames: Size,  // about how much the system holds between the engine's writes and our reads
  period: Duration,   // how often the listener looks at the stream
  startup: Duration,  // how long the engine may take to begin its sound
}

pub fn Setup.capacity(self) -> Size { @format.frames_in(@buffer) }

// What one run is to do: play for `lead`, make the pauses, and play for `watch` after the last.
// It ends sooner if `max_frames` are received.
pub data Script { lead: Duration, pattern: Pattern? = none, watch: Duration = 0s, max_frames: Size }

// A pause as the clock measured it, from the signal to stop until the signal to go on.
pub data Pause {
  start: Duration,
  end: Duration,
  was_confirmed: Bool,  // whether all of the engine was seen stopped, at both ends
  received: Size,       // how many frames had been read by then
  step: Size,           // the step of the trace that came right after it
}

pub fn Pause.length(self) -> Duration { @end - @start }

pub type Playback {
  pub readonly format: Format,
  pub readonly began: MonotonicTime,
  pub readonly buffer: Buffer,
  pub readonly samples: List<u8>,
  pub readonly pauses: List<Pause> = [],
  pub readonly is_closed: Bool = false,  // whether the engine's output ended before the run did
  // The most that this program overslept. The engine can't be blamed for that.
  pub readonly longest_stall: Duration = 0s,
}
  // The buffer's count is of the very bytes that were read from the engine.
  claim @buffer.received == @samples.size / @format.frame_bytes()

  // The frames that the trace has asked for are the ones that its times call for, at every step.
  claim @buffer.played + @buffer.silent == due_by(@format, @buffer.time())
  claim every at, step in @buffer.trace {
    earlier = if at == 0 { 0s } else { @buffer.trace[at - 1].time }
    step.due == due_by(@format, step.time) - due_by(@format, earlier)
  }

  // A pause counts for its measured length: all the frames of that time come due in one step, with
  // none arriving to help.
  claim every pause in @pauses {
    pause.step < @buffer.trace.size
      and @buffer.trace[pause.step].due >= due_by(@format, pause.length())
  }

pub data Recording { playback: Playback, link_frames: Size, ending: Ending }

pub type Failure =
  | not_started(LogLine)
  | ended_unheard(Ending)  // Its output ended before the buffer had filled once.
  | too_slow_to_start
  | interrupted

pub fn record(setup: Setup, script: Script) -> Recording {
  // Whatever happens in the run, an engine that was started is stopped, and one that was frozen is
  // resumed.
  claim after Engine.start returned :started { Engine.stop called }
  claim after Engine.freeze returned _ { Engine.resume called }

  claim if succeeds { is_true_record(result.playback, setup) }

  // The claims on these functions cover every read, every step of the trace and every freeze.
  claim never uses Engine.read except [fill, Playback.step]
  claim never uses Buffer.advance except [Playback.step]
  claim never uses Engine.freeze except [make_pause]

  // Growing the list during playback would stall the listener. And running out of memory exits at
  // once, so it had better happen while there's no engine to stop.
  var space = List<u8>()
  space.reserve(script.max_frames * setup.format.frame_bytes())

  match Engine.start() {
    :started => {}
    :failed(reason) => fail Failure.not_started(reason)
    :timed_out | :canceled | :malformed => fail Failure.interrupted
  }

  heard = listen(setup, script, space) catch e {
    _ = stop_engine()
    fail e
  }

  ending = stop_engine()
  playback = heard else fail Failure.ended_unheard(ending)
  Recording { playback, link_frames: setup.link_frames, ending }
}

// It's played as it was set up, and holds just what was read. Each freeze is on record as the pause
// that was measured.
spec fn is_true_record(playback: Playback, setup: Setup) -> Bool {
  playback.format == setup.format
    and playback.buffer.capacity == due_by(setup.format, setup.buffer)
    and holds_all_that_was_read(playback.samples)
    and playback.pauses.size == Engine.freeze.calls.size
    and are_as_measured(playback.pauses)
}

// Each read adds to the same list, so the last one leaves it whole.
spec fn holds_all_that_was_read(samples: [u8]) -> Bool {
  last Engine.read(into, _) returned _ and samples == into
}

spec fn are_as_measured(pauses: [Pause]) -> Bool {
  pauses.size == make_pause.calls.size
    and every at, pause in pauses { make_pause.calls[at].result == pause }
}

fn stop_engine() -> Ending {
  if as_cleanup(() => Engine.stop()) is :ended(ending) { ending } else { :unknown }
}

// Returns none if the engine's output ended before playback could begin.
fn listen(setup: Setup, script: Script, take space: List<u8>) -> Playback? {
  proved require space.is_empty()
  claim after Engine.freeze returned _ { Engine.resume called }
  claim if succeeds and result is some(heard) { is_true_record(heard, setup) }

  var playback = try fill(setup, space)
  var expected_by = 0s, turn_ends = script.lead
  playback.step(script.max_frames)
  loop {
    invariant is_true_record(playback, setup)
    invariant after Engine.freeze returned _ { Engine.resume called }

    now = playback.buffer.time()
    playback.longest_stall = max(playback.longest_stall, now - expected_by)
    if playback.is_closed or playback.buffer.received >= script.max_frames { break }

    if now >= turn_ends {
      pattern = script.pattern else break
      if playback.pauses.size == pattern.count { break }
      pause = playback.pause(pattern.length, script.max_frames)

      // This counts from the real end, so a pause that overran doesn't eat into the next gap.
      is_last = playback.pauses.size == pattern.count
      turn_ends = pause.end + if is_last { script.watch } else { pattern.gap }
      expected_by = pause.end
      continue
    }

    expected_by = min(now + setup.period, turn_ends)
    if playback.buffer.buffered == playback.buffer.capacity {
      sleep(expected_by - now)
    } else {
      // The link is small, so an engine could only refill slowly if it was read once a period.
      wait_for_output(expected_by - now)
    }

    playback.step(script.max_frames)
  }

  playback
}

// Makes a pause, and then plays the frames that came due during it.
fn Playback.pause(edit self, length: Duration, max_frames: Size) -> Pause {
  claim before make_pause(began, planned, _) { began == old @began and planned == length }
  claim if succeeds {
    @pauses == old @pauses + [result] and are_as_measured([result])
  }

  claim if succeeds { result.received == old @buffer.received }

  last_step = @buffer.time()
  pause = make_pause(@began, length, @buffer)
  @step(max_frames)
  if not (last_step <= pause.start <= pause.end <= @buffer.time()) {
    panic("the monotonic clock never goes back")
  }

  proof audio.span_is_due(@format, last_step, @buffer.time(), pause.length())
  @pauses.push(pause)
  pause
}

fn make_pause(began: MonotonicTime, length: Duration, buffer: Buffer) -> Pause {
  // Nothing is read during a pause, or what's waiting in the link would act as a second buffer.
  claim Engine.read never called
  claim Engine.freeze.calls.size == 1
  claim after Engine.freeze returned _ { Engine.resume called }

  // It's timed by the clock, from before the freeze until after the resume, whatever was planned.
  claim before Engine.freeze(_) { time_since.calls.size == 1 }
  claim after Engine.resume returned _ { time_since called }
  claim if succeeds {
    time_since(began).calls.size == 2
      and time_since.calls.map(call => call.result) == [result.start, result.end]
  }

  // It's only confirmed if the engine was seen to stop, and was still stopped after the wait.
  claim before Engine.check_frozen() { sleep_until returned _ and Engine.resume never called }
  claim if succeeds {
    result.was_confirmed
      == (Engine.freeze returned :frozen(_) and Engine.check_frozen returned :still_frozen)
  }

  start = time_since(began)
  frozen = Engine.freeze(max(length, stop_patience))

  // Every process gets the whole pause, even one that took a while to find.
  since = if frozen is :frozen(time) { time } else { began + start }
  slept = sleep_until(since + length)

  // Anyone may send the engine SIGCONT, and then its pause was shorter than ours.
  checked = Engine.check_frozen()
  Engine.resume()
  end = time_since(began)
  if slept is not :woke { fail Failure.interrupted }
  was_confirmed = frozen is :frozen(_) and checked is :still_frozen
  Pause { start, end, was_confirmed, received: buffer.received, step: buffer.trace.size }
}

// Reads until the buffer is full for the first time.
fn fill(setup: Setup, take samples: List<u8>) -> Playback? {
  proved require samples.is_empty()
  claim if succeeds and result is some(heard) { holds_all_that_was_read(heard.samples) }

  capacity = setup.capacity()
  wanted = capacity * setup.format.frame_bytes()

  // An engine that keeps its own time needs the buffer's length just to fill it.
  deadline = Clock.monotonic() + setup.startup + setup.buffer
  loop {
    if Engine.read(edit samples, wanted - samples.size) is :closed { return none }
    if samples.size == wanted { break }
    time_left = deadline - Clock.monotonic()
    if time_left <= 0s { fail Failure.too_slow_to_start }
    wait_for_output(time_left)
  }

  Playback {
    format: setup.format,
    began: Clock.monotonic(),
    buffer: Buffer.full(capacity),
    samples,
  }
}

// Plays the frames that have come due by now, and reads as many as then fit. What's due comes
// from the clock, so a late step can't slow playback down.
fn Playback.step(edit self, max_frames: Size) {
  // The trace gains one step. Its time is the clock's, and its arrivals are the frames that this
  // read completed.
  claim @buffer.trace.size == (old @buffer.trace).size + 1
  claim @buffer.trace[..@buffer.trace.size - 1] == old @buffer.trace
  claim last Clock.monotonic returned time and @buffer.time() == time - old @began
  claim @buffer.trace.last() is some(step)
    and step.arrived
      == @samples.size / @format.frame_bytes() - (old @samples).size / @format.frame_bytes()

  // The samples only change by that read, which adds to those that were there.
  claim Engine.read.calls.size <= 1 and @samples.starts_with(old @samples)
  claim if Engine.read never called { @samples == old @samples }
  claim before Engine.read(into, _) { into == old @samples }
  claim Engine.read never called or holds_all_that_was_read(@samples)
  claim @is_closed == (old @is_closed or Engine.read returned :closed)

  // The engine is never blamed for frames that weren't asked for.
  claim every Engine.read(_, max_bytes) returned _ {
    (old @samples).size + max_bytes
      == min(@buffer.played + @buffer.capacity, max_frames) * @format.frame_bytes()
  }

  claim Engine.read called or @buffer.buffered == @buffer.capacity or @buffer.received >= max_frames

  now = time_since(@began)
  frame_bytes = @format.frame_bytes()
  due = @format.frames_in(now) - @buffer.asked()
  received = @buffer.received
  room = min(@buffer.room_after(due), max_frames - received)

  // The start of a frame may have been read already.
  wanted = (received + room) * frame_bytes - @samples.size
  if wanted > 0 and Engine.read(edit @samples, wanted) is :closed { @is_closed = true }
  @buffer.advance(now, due, @samples.size / frame_bytes - received)
}

fn time_since(began: MonotonicTime) -> Duration {
  claim last Clock.monotonic returned now and result == now - began

  Clock.monotonic() - began
}

fn sleep_until(time: MonotonicTime) -> Timer.sleep {
  Timer.sleep(max(time - Clock.monotonic(), 0s))
}

fn sleep(time: Duration) {
  if Timer.sleep(time) is not :woke { fail Failure.interrupted }
}

fn wait_for_output(longest: Duration) {
  if Engine.wait_for_output(longest) is not :done { fail Failure.interrupted }
}
