// The model of a listener's playback buffer. It counts frames, and keeps a trace of every step.

// One look at the stream. The listener first plays the frames that have come due since the last
// step, and then takes in those that have arrived. So a frame never covers time before it was seen.
pub data Step {
  time: Duration,  // since playback began
  due: Size,
  arrived: Size,
  silent: Size,  // how many of the due frames the buffer didn't have
  level: Size,   // how many frames it held afterward
}

pub type Buffer {
  pub readonly capacity: Size,
  pub readonly received: Size,
  pub readonly played: Size = 0,
  pub readonly buffered: Size,
  pub readonly silent: Size = 0,
  pub readonly trace: List<Step> = [],
}
  // No sample is lost or made up.
  claim @received == @played + @buffered
  claim @buffered <= @capacity

// Playback begins once the buffer has filled.
pub fn Buffer.full(capacity: Size) -> Buffer {
  claim result.capacity == capacity and result.received == capacity and result.buffered == capacity
  claim result.silent == 0 and result.trace.is_empty()

  Buffer { capacity, received: capacity, buffered: capacity }
}

// How many frames the listener has asked for, whether it got sound or silence.
pub fn Buffer.asked(self) -> Size { @played + @silent }

// How many frames can be taken in once `due` more have been played.
pub fn Buffer.room_after(self, due: Size) -> Size { @capacity - max(@buffered - due, 0) }

pub fn Buffer.advance(edit self, time: Duration, due: Size, arrived: Size) {
  require arrived <= @room_after(due)
  claim @capacity == old @capacity and @received == old @received + arrived
  claim @played + @silent == old @played + old @silent + due

  // The listener hears silence exactly when the buffer has run dry.
  claim @silent == old @silent + max(due - old @buffered, 0)

  played = min(due, @buffered)
  silent = due - played
  @played += played
  @silent += silent
  @received += arrived
  @buffered += arrived - played
  @trace.push(Step { time, due, arrived, silent, level: @buffered })
}
