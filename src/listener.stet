// Runs the engine once, and plays what it writes through the model buffer in real time, while
// it freezes and resumes the engine.
import ./audio { Format, due_by }
import ./buffer { Buffer }
import ./engine { Ending, Engine }
import ./pattern { Pattern }

// How long the system gets to confirm a stop, even if that draws a shorter pause out.
const stop_patience = 100ms

pub data Setup {
  format: Format,
  buffer: Duration,
  period: Duration,   // how often the listener looks at the stream
  startup: Duration,  // how long the engine may take to begin its sound
}

pub fn Setup.capacity(self) -> Size { @format.frames_in(@buffer) }

// What one run is to do: play for `lead`, make the pauses, and play for `watch` after the last.
// It ends sooner if `max_frames` are received.
pub data Script { lead: Duration, pattern: Pattern? = none, watch: Duration = 0s, max_frames: Size }

// A pause as the clock measured it, from the signal to stop until the signal to go on.
pub data Pause {
  start: Duration,
  end: Duration,
  was_confirmed: Bool,  // whether all of the engine was seen stopped, at both ends
  received: Size,       // how many frames had been read by then
}

pub fn Pause.length(self) -> Duration { @end - @start }

pub type Playback {
  pub readonly format: Format,
  pub readonly began: MonotonicTime,
  pub readonly buffer: Buffer,
  pub readonly samples: List<u8>,
  pub readonly pauses: List<Pause> = [],
  pub readonly is_closed: Bool = false,  // whether the engine's output ended before the run did
  // The most that this program overslept. The engine can't be blamed for that.
  pub readonly longest_stall: Duration = 0s,
}
  // The buffer's count is of the very bytes that were read from the engine.
  claim @buffer.received == @samples.size / @format.frame_bytes()

  // The frames that the trace has asked for are the ones that its times call for, at every step.
  claim @buffer.played + @buffer.silent == due_by(@format, @buffer.time())
  claim every at, step in @buffer.trace {
    earlier = if at == 0 { 0s } else { @buffer.trace[at - 1].time }
    step.due == due_by(@format, step.time) - due_by(@format, earlier)
  }

pub data Recording { playback: Playback, link_frames: Size, ending: Ending }

pub type Failure =
  | not_started(LogLine)
  | ended_unheard(Ending)  // Its output ended before the buffer had filled once.
  | too_slow_to_start
  | interrupted

pub fn record(setup: Setup, script: Script) -> Recording {
  // Whatever happens in the run, an engine that was started is stopped, and one that was frozen is
  // resumed.
  claim after Engine.start returned :started(_) { Engine.stop called }
  claim after Engine.freeze returned _ { Engine.resume called }

  // The recording is made as it was set up, and holds just what was read from the engine.
  claim if succeeds {
    result.playback.format == setup.format
      and result.playback.buffer.capacity == due_by(setup.format, setup.buffer)
  }

  claim if succeeds { holds_all_that_was_read(result.playback.samples) }

  // So the claims on these two cover every read, and every step of the trace.
  claim never uses Engine.read except [fill, Playback.step]
  claim never uses Buffer.advance except [Playback.step]

  // Growing the list during playback would stall the listener. And running out of memory exits at
  // once, so it had better happen while there's no engine to stop.
  var space = List<u8>()
  space.reserve(script.max_frames * setup.format.frame_bytes())

  link_bytes = match Engine.start() {
    :started(bytes) => bytes
    :failed(reason) => fail Failure.not_started(reason)
    :timed_out | :canceled | :malformed => fail Failure.interrupted
  }

  heard = listen(setup, script, space) catch e {
    _ = stop_engine()
    fail e
  }

  ending = stop_engine()
  playback = heard else fail Failure.ended_unheard(ending)
  Recording { playback, link_frames: link_bytes / setup.format.frame_bytes(), ending }
}

// Each read adds to the same list, so the last one leaves it whole.
spec fn holds_all_that_was_read(samples: [u8]) -> Bool {
  last Engine.read(into, _) returned _ and samples == into
}

fn stop_engine() -> Ending {
  if as_cleanup(() => Engine.stop()) is :ended(ending) { ending } else { :unknown }
}

// Returns none if the engine's output ended before playback could begin.
fn listen(setup: Setup, script: Script, take space: List<u8>) -> Playback? {
  proved require space.is_empty()
  claim if succeeds and result is some(heard) { holds_all_that_was_read(heard.samples) }

  var playback = try fill(setup, space)
  var expected_by = 0s, turn_ends = script.lead
  loop {
    invariant holds_all_that_was_read(playback.samples)

    playback.step(script.max_frames)
    now = playback.buffer.time()
    playback.longest_stall = max(playback.longest_stall, now - expected_by)
    if playback.is_closed or playback.buffer.received >= script.max_frames { break }

    if now >= turn_ends {
      pattern = script.pattern else break
      if playback.pauses.size == pattern.count { break }
      pause = make_pause(playback.began, pattern.length, playback.buffer.received)
      playback.pauses.push(pause)

      // This counts from the real end, so a pause that overran doesn't eat into the next gap.
      is_last = playback.pauses.size == pattern.count
      turn_ends = pause.end + if is_last { script.watch } else { pattern.gap }
      expected_by = pause.end
      continue
    }

    expected_by = min(now + setup.period, turn_ends)
    if playback.buffer.buffered == playback.buffer.capacity {
      sleep(expected_by - now)
    } else {
      // The link is small, so an engine could only refill slowly if it was read once a period.
      wait_for_output(expected_by - now)
    }
  }

  playback
}

// Nothing is read during a pause, or what's waiting in the link would act as a second buffer.
fn make_pause(began: MonotonicTime, length: Duration, received: Size) -> Pause {
  start = Clock.monotonic()
  frozen = Engine.freeze(max(length, stop_patience))

  // Every process gets the whole pause, even one that took a while to find.
  since = if frozen is :frozen(time) { time } else { start }
  slept = Timer.sleep(max(since + length - Clock.monotonic(), 0s))

  // Anyone may send the engine SIGCONT, and then its pause was shorter than ours.
  checked = Engine.check_frozen()
  Engine.resume()
  end = Clock.monotonic()
  if slept is not :woke { fail Failure.interrupted }
  was_confirmed = frozen is :frozen(_) and checked is :still_frozen
  Pause { start: start - began, end: end - began, was_confirmed, received }
}

// Reads until the buffer is full for the first time.
fn fill(setup: Setup, take samples: List<u8>) -> Playback? {
  proved require samples.is_empty()
  claim if succeeds and result is some(heard) { holds_all_that_was_read(heard.samples) }

  capacity = setup.capacity()
  wanted = capacity * setup.format.frame_bytes()

  // An engine that keeps its own time needs the buffer's length just to fill it.
  deadline = Clock.monotonic() + setup.startup + setup.buffer
  loop {
    if Engine.read(edit samples, wanted - samples.size) is :closed { return none }
    if samples.size == wanted { break }
    time_left = deadline - Clock.monotonic()
    if time_left <= 0s { fail Failure.too_slow_to_start }
    wait_for_output(time_left)
  }

  Playback {
    format: setup.format,
    began: Clock.monotonic(),
    buffer: Buffer.full(capacity),
    samples,
  }
}

// Plays the frames that have come due by now, and reads as many as then fit. What's due comes
// from the clock, so a late step can't slow playback down.
fn Playback.step(edit self, max_frames: Size) {
  claim @buffer.asked() == @format.frames_in(@buffer.time())

  // The trace gains one step. Its time is the clock's, and its arrivals are the frames that this
  // read completed.
  claim @buffer.trace.size == (old @buffer.trace).size + 1
  claim @buffer.trace[..@buffer.trace.size - 1] == old @buffer.trace
  claim last Clock.monotonic returned time and @buffer.time() == time - old @began
  claim @buffer.trace.last() is some(step)
    and step.arrived
      == @samples.size / @format.frame_bytes() - (old @samples).size / @format.frame_bytes()

  // The samples only change by that read, which adds to those that were there.
  claim Engine.read.calls.size <= 1 and @samples.starts_with(old @samples)
  claim if Engine.read never called { @samples == old @samples }
  claim before Engine.read(into, _) { into == old @samples }
  claim Engine.read never called or holds_all_that_was_read(@samples)
  claim @is_closed == (old @is_closed or Engine.read returned :closed)

  // The engine is never blamed for frames that weren't asked for.
  claim every Engine.read(_, max_bytes) returned _ {
    (old @samples).size + max_bytes
      == min(@buffer.played + @buffer.capacity, max_frames) * @format.frame_bytes()
  }

  claim Engine.read called or @buffer.buffered == @buffer.capacity or @buffer.received >= max_frames

  now = Clock.monotonic() - @began
  frame_bytes = @format.frame_bytes()
  due = @format.frames_in(now) - @buffer.asked()
  received = @buffer.received
  room = min(@buffer.room_after(due), max_frames - received)

  // The start of a frame may have been read already.
  wanted = (received + room) * frame_bytes - @samples.size
  if wanted > 0 and Engine.read(edit @samples, wanted) is :closed { @is_closed = true }
  @buffer.advance(now, due, @samples.size / frame_bytes - received)
}

fn sleep(time: Duration) {
  if Timer.sleep(time) is not :woke { fail Failure.interrupted }
}

fn wait_for_output(longest: Duration) {
  if Engine.wait_for_output(longest) is not :done { fail Failure.interrupted }
}
