// The state of a run while it plays, and the steps and pauses that move it on.
import ./audio { Format, FrameBytes, due_by }
import ./buffer { Buffer }
import ./engine { Activity, Engine, Failure }
import ./link_model { LinkModel }
import ./reading { empty_link, only_gained_reads, read_until }
import ./setup { Script, Setup }
import ./stalls { Stalls }

// How long the system gets to confirm a stop, even if that draws a shorter pause out.
const stop_patience = 100ms

// A pause as the clock measured it, from the signal to stop until the signal to go on.
pub data Pause {
  start: Duration,
  end: Duration,
  was_confirmed: Bool,  // whether all of the engine was seen stopped, at both ends
  received: Size,       // how many frames the buffer had received by then
  written: Size,        // how many had been read by its end, with those that waited in the link
  step: Size,           // the step of the trace that came right after it
}

pub fn Pause.length(self) -> Duration { @end - @start }

pub type Playback {
  pub readonly format: Format,
  pub readonly began: MonotonicTime,
  pub readonly buffer: Buffer,
  // The unaided buffer gets only the engine's own writing, and nothing that was waiting in the link
  // at a freeze. The engine is read as fast as this one has room.
  pub readonly unaided: Buffer,
  pub readonly samples: List<u8>,    // all that was read, in order
  pub readonly set_aside: Size = 0,  // how many of those frames `unaided` doesn't get
  link: LinkModel,
  pub readonly stalls: Stalls,  // what the unaided buffer got from the link between the pauses
  pub readonly pauses: List<Pause> = [],
  pub readonly is_closed: Bool = false,     // whether the engine's output ended before the run did
  pub readonly quiet_since: Duration = 0s,  // The engine has written nothing since then.
  // The most that this program overslept. The engine can't be blamed for that.
  pub readonly longest_holdup: Duration = 0s,
}
  // Neither buffer gets a frame that wasn't read from the engine.
  claim @unaided.received + @set_aside <= @samples.size / @format.frame_bytes()
  claim @buffer.received + @link.head_start <= @unaided.received + @set_aside

  // The unaided buffer is asked for the same frames, and is never better off.
  claim @unaided.capacity == @buffer.capacity
  claim @unaided.played + @unaided.silent == @buffer.played + @buffer.silent
  claim @unaided.buffered <= @buffer.buffered and @unaided.played <= @buffer.played

  // Of all that was written before a resume, the unaided buffer gets no more than it could have
  // played or held by the time of the freeze.
  claim every pause in @pauses {
    pause.written - @set_aside <= due_by(@format, pause.start) + @buffer.capacity
  }

  // The frames that the trace has asked for are the ones that its times call for, at every step.
  claim @buffer.played + @buffer.silent == due_by(@format, @buffer.time())
  claim every at, step in @buffer.trace {
    earlier = if at == 0 { 0s } else { @buffer.trace[at - 1].time }
    step.due == due_by(@format, step.time) - due_by(@format, earlier)
  }

  // A pause counts for its measured length: all the frames of that time come due in one step, with
  // none arriving to help.
  claim every pause in @pauses {
    pause.step < @buffer.trace.size
      and @buffer.trace[pause.step].due >= due_by(@format, pause.length())
  }

// Begins to play now, with the `samples` that have just filled the buffer.
pub fn Playback.new(setup: Setup, take samples: List<u8>) -> Playback {
  proved require samples.size == due_by(setup.format, setup.buffer) * setup.format.frame_bytes()

  capacity = setup.capacity()
  Playback {
    format: setup.format,
    began: Clock.monotonic(),
    buffer: Buffer.full(capacity),
    unaided: Buffer.full(capacity),
    samples,
    link: LinkModel(setup.link_frames),
    stalls: Stalls(),
  }
}

pub fn Playback.frames_read(self) -> Size { @samples.size / @format.frame_bytes() }

// How many frames may have been read by now.
pub fn Playback.frames_allowed(self, script: Script) -> Size {
  script.max_frames + min(@set_aside, script.extra_frames)
}

// Plays the frames that have come due by now, and reads as many as then fit. What's due comes
// from the clock, so a late step can't slow playback down.
pub fn Playback.step(edit self, max_frames: Size, activity: Activity = :unknown) {
  // The trace gains one step, whose time is the clock's.
  claim @buffer.trace.size == (old @buffer.trace).size + 1
  claim @buffer.trace[..@buffer.trace.size - 1] == old @buffer.trace
  claim last Clock.monotonic returned time and @buffer.time() == time - old @began

  // The unaided buffer plays what it had, and then receives every whole frame that wasn't set
  // aside.
  claim @set_aside == old @set_aside
  claim @unaided.silent - old @unaided.silent
    == max(@buffer.asked() - (old @buffer).asked() - old @unaided.buffered, 0)
  claim @unaided.received + @set_aside == @samples.size / @format.frame_bytes()

  // The listener's buffer gets as many, if they fit.
  claim @buffer.buffered == @buffer.capacity
    or @buffer.received - old @buffer.received >= @unaided.received - old @unaided.received

  // The samples only change by that read, which adds to those that were there.
  claim Engine.read.calls.size <= 1 and only_gained_reads(@samples, old @samples)
  claim before Engine.read(into, _) { into == old @samples }
  claim @is_closed == (old @is_closed or Engine.read returned :closed)

  // The engine is never blamed for frames that weren't asked for.
  claim every Engine.read(_, max_bytes) returned _ {
    (old @samples).size + max_bytes
      == min(@set_aside + @unaided.played + @unaided.capacity, max_frames) * @format.frame_bytes()
  }

  claim Engine.read called or @unaided.buffered == @unaided.capacity or @frames_read() >= max_frames

  now = time_since(@began)
  due = @format.frames_in(now) - @buffer.asked()
  taken = @set_aside + @unaided.received
  target = min(taken + @unaided.room_after(due), max_frames)

  // The start of a frame may have been read already.
  had = @samples.size
  wanted = target * @format.frame_bytes() - had
  if wanted > 0 and Engine.read(edit @samples, wanted) is :closed { @is_closed = true }

  @stalls.note(now, activity, @unaided.received, @format.frame_bytes())
  @stalls.play(due, @unaided.buffered)
  if @samples.size > had {
    @quiet_since = if activity is :free(_) { @stalls.idle_since } else { now }
  }

  frames_read = @samples.size / @format.frame_bytes()
  written = frames_read - taken
  @unaided.advance(now, due, written)
  @buffer.advance(now, due, @link.deliver(written, frames_read == target, @buffer.room_after(due)))
}

// Makes a pause, and then plays the frames that came due during it.
pub fn Playback.pause(
  edit self,
  length: Duration,
  deadline: MonotonicTime,
  script: Script,
) -> Pause {
  claim before make_pause(began, planned) { began == old @began and planned == length }
  claim if succeeds {
    @pauses == old @pauses + [result] and are_as_measured([result])
  }

  claim if succeeds { result.received == old @buffer.received }
  claim if fails { fails :interrupted }
  claim Engine.freeze.calls.size == 1
  claim after Engine.freeze returned _ { Engine.resume called }
  claim @buffer.capacity == old @buffer.capacity and only_gained_reads(@samples, old @samples)

  // Nothing is set aside that the unaided buffer could have played or held when the pause began.
  claim if succeeds and @set_aside != old @set_aside {
    due = due_by(@format, result.start) - (old @unaided.played + old @unaided.silent)
    result.written - @set_aside
      == old @unaided.played + min(due, old @unaided.buffered) + @unaided.capacity
  }

  last_step = @buffer.time()
  pause = make_pause(
    @began,
    length,
    deadline,
    @buffer,
    edit @samples,
    @format.frame_bytes(),
    script.most_frames(),
  )

  // Frames that the unaided buffer had room for weren't waiting. They just came after its last
  // look.
  room = @unaided.room_after(@format.frames_in(pause.start) - @unaided.asked())
  waiting = max(pause.written - @set_aside - @unaided.received - room, 0)
  @set_aside += waiting
  @link.hold(waiting)
  @step(@frames_allowed(script))
  if not (last_step <= pause.start <= pause.end <= @buffer.time()) {
    panic("the monotonic clock never goes back")
  }

  proof audio.span_is_due(@format, last_step, @buffer.time(), pause.length())
  @pauses.push(pause)
  pause
}

// Reads as fast as the engine writes, and plays none of it. It's no fault if less comes.
pub fn Playback.read_on(edit self, max_frames: Size, longest: Duration) {
  claim only_gained_reads(@samples, old @samples)
  claim if fails { fails :interrupted }

  _ = read_until(edit @samples, max_frames * @format.frame_bytes(), longest)
}

pub fn Playback.note_holdup(edit self, length: Duration) {
  @longest_holdup = max(@longest_holdup, length)
}

pub fn make_pause(
  began: MonotonicTime,
  length: Duration,
  deadline: MonotonicTime,
  buffer: Buffer,
  edit samples: List<u8>,
  frame_bytes: FrameBytes,
  max_frames: Size,
) -> Pause {
  // The link is emptied while the engine is frozen, so all that's read later was written later.
  claim before Engine.read(_, _) {
    Engine.freeze returned :frozen(_) and Engine.resume never called
  }

  claim after Engine.freeze returned :frozen(_) { empty_link called }
  claim only_gained_reads(samples, old samples)
  claim if succeeds { result.written == samples.size / frame_bytes }

  claim Engine.freeze.calls.size == 1
  claim after Engine.freeze returned _ { Engine.resume called }

  // It's timed by the clock, from before the freeze until after the resume, whatever was planned.
  claim before Engine.freeze(_) { time_since.calls.size == 1 }
  claim after Engine.resume returned _ { time_since called }
  claim if succeeds {
    time_since(began).calls.size == 2
      and time_since.calls.map(call => call.result) == [result.start, result.end]
  }

  // It's only confirmed if the engine was seen to stop, and was still stopped after the wait.
  claim before Engine.check_frozen() { sleep_until returned _ and Engine.resume never called }
  claim if succeeds {
    result.was_confirmed
      == (Engine.freeze returned :frozen(_) and Engine.check_frozen returned :still_frozen)
  }

  start = time_since(began)
  frozen = Engine.freeze(max(min(length, deadline - began - start), stop_patience))
  if frozen is :frozen(_) { empty_link(edit samples, max_frames * frame_bytes) }

  // Every process gets the whole pause, even one that took a while to find.
  since = if frozen is :frozen(time) { time } else { began + start }
  slept = sleep_until(min(since + length, deadline))

  // Anyone may send the engine SIGCONT, and then its pause was shorter than ours.
  checked = Engine.check_frozen()
  Engine.resume()
  end = time_since(began)
  if slept is not :woke { fail Failure.interrupted }
  was_confirmed = frozen is :frozen(_) and checked is :still_frozen
  written = samples.size / frame_bytes
  Pause { start, end, was_confirmed, received: buffer.received, written, step: buffer.trace.size }
}

// For claims: these are the pauses that `make_pause` measured, in order.
pub spec fn are_as_measured(pauses: [Pause]) -> Bool {
  pauses.size == make_pause.calls.size
    and every at, pause in pauses { make_pause.calls[at].result == pause }
}

fn time_since(began: MonotonicTime) -> Duration {
  claim last Clock.monotonic returned now and result == now - began

  Clock.monotonic() - began
}

fn sleep_until(time: MonotonicTime) -> Timer.sleep {
  Timer.sleep(max(time - Clock.monotonic(), 0s))
}
