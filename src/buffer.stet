// The model of a listener's playback buffer. It counts frames, and keeps a trace of every step.

// One look at the stream. The listener first plays the frames that have come due since the last
// step, and then takes in those that have arrived. So a frame never covers time before it was seen.
pub data Step {
  time: Duration,  // since playback began
  due: Size,
  arrived: Size,
  silent: Size,  // how many of the due frames the buffer didn't have
  level: Size,   // how many frames it held afterward
}

pub type Buffer {
  pub readonly capacity: Size,
  pub readonly received: Size,
  pub readonly played: Size = 0,
  pub readonly buffered: Size,
  pub readonly silent: Size = 0,
  pub readonly trace: List<Step> = [],
}
  // No sample is lost or made up.
  claim @received == @played + @buffered
  claim @buffered <= @capacity

  // The trace accounts for all that happened.
  claim @received == @capacity + @trace.sum(step => step.arrived)
  claim @played + @silent == @trace.sum(step => step.due)
  claim @silent == @trace.sum(step => step.silent)
  claim @buffered == level_in_replay(@trace, @capacity)
  claim @silent == silence_in_replay(@trace, @capacity)

  // No buffer plays more in one step than it can hold.
  claim every step in @trace { @silent >= step.due - @capacity }

// What a buffer of any size would hold, if it began full and was put through this trace.
spec fn level_in_replay(trace: [Step], size: Int) -> Int {
  step = trace.last() else return size
  min(max(level_in_replay(trace[..trace.size - 1], size) - step.due, 0) + step.arrived, size)
}

// How many frames of silence that buffer's listener would hear.
pub spec fn silence_in_replay(trace: [Step], size: Int) -> Int {
  claim result >= 0

  step = trace.last() else return 0
  earlier = trace[..trace.size - 1]
  silence_in_replay(earlier, size) + max(step.due - level_in_replay(earlier, size), 0)
}

// Playback begins once the buffer has filled.
pub fn Buffer.full(capacity: Size) -> Buffer {
  claim result.capacity == capacity and result.received == capacity and result.buffered == capacity
  claim result.silent == 0 and result.trace.is_empty()

  Buffer { capacity, received: capacity, buffered: capacity }
}

// How many frames the listener has asked for, whether it got sound or silence.
pub fn Buffer.asked(self) -> Size { @played + @silent }

// When the last step was.
pub fn Buffer.time(self) -> Duration { @trace.last()?.time else 0s }

// How many frames can be taken in once `due` more have been played.
pub fn Buffer.room_after(self, due: Size) -> Size { @capacity - max(@buffered - due, 0) }

pub fn Buffer.advance(edit self, time: Duration, due: Size, arrived: Size) {
  require arrived <= @room_after(due)
  claim @capacity == old @capacity and @received == old @received + arrived
  claim @played + @silent == old @played + old @silent + due

  // The trace gains this very step, and its past stays as it was.
  claim @trace.size == (old @trace).size + 1 and @trace[..@trace.size - 1] == old @trace
  claim @trace.last() is some(step)
    and step.time == time
    and step.due == due
    and step.arrived == arrived
    and step.level == @buffered

  // The listener hears silence exactly when the buffer has run dry.
  claim @silent == old @silent + max(due - old @buffered, 0)

  played = min(due, @buffered)
  silent = due - played
  @played += played
  @silent += silent
  @received += arrived
  @buffered += arrived - played
  @trace.push(Step { time, due, arrived, silent, level: @buffered })
}

// The smallest buffer that would have played the trace with no dropout.
pub fn Buffer.needed(self) -> Size {
  claim every size: Size { (silence_in_replay(@trace, size) == 0) == (size >= result) }
  claim (result > @capacity) == (@silent > 0)
  claim every step in @trace { result >= step.due }

  // `depth` is how far below full a buffer with no bottom would be.
  var needed: Size = 0, depth: Size = 0
  for at, step in @trace {
    invariant every size: Size {
      if size >= needed {
        silence_in_replay(@trace[..at], size) == 0
          and level_in_replay(@trace[..at], size) == size - depth
      } else {
        silence_in_replay(@trace[..at], size) > 0
      }
    }

    needed = max(needed, depth + step.due)
    depth = max(depth + step.due - step.arrived, 0)
  }

  needed
}

// A stretch of silence. `position` is how many frames the listener had asked for when it began.
pub data Dropout { position: Size, frames: Size }

// A dropout lasts until a step gets all the frames that were due, so a trickle doesn't split it.
pub fn Buffer.dropouts(self) -> List<Dropout> {
  claim result.sum(dropout => dropout.frames) == @silent
  claim result.is_empty() == (@silent == 0)

  var dropouts = List<Dropout>(), asked: Size = 0, is_dry = false
  for at, step in @trace {
    invariant dropouts.sum(dropout => dropout.frames) == @trace[..at].sum(each => each.silent)

    asked += step.due
    if step.silent > 0 {
      if not is_dry {
        dropouts.push(Dropout { position: asked - step.silent, frames: 0 })
      }

      dropouts[dropouts.size - 1].frames += step.silent
    }

    if step.due > 0 { is_dry = step.silent > 0 }
  }

  dropouts
}

// How long after `since` the buffer was first within `margin` frames of full, if it ever was.
pub fn Buffer.refill_time(self, since: Duration, margin: Size) -> Duration? {
  step = try @trace.first_where(step => step.time >= since and step.level + margin >= @capacity)
  step.time - since
}

// For claims: it was never within `margin` frames of full in the second half of its playback.
pub spec fn fell_behind(buffer: Buffer, margin: Int) -> Bool {
  every step in buffer.trace {
    step.time < buffer.time() / 2 or buffer.capacity - step.level > margin
  }
}

pub fn Buffer.kept_up(self, margin: Size) -> Bool {
  claim result != fell_behind(self, margin)

  @refill_time(@time() / 2, margin) is not none
}
