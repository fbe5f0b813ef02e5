// Works out how much of a buffer's sound came out of the link while the engine was stalled.
import ./audio { FrameBytes }
import ./engine { Activity }

pub type Stalls {
  // How many frames fewer the buffer would hold, if the link had given it nothing in a stall.
  owed: Size = 0,
  pub readonly shortfall: Size = 0,        // the most frames that it would then have been short of
  pub readonly idle_since: Duration = 0s,  // when the engine was last seen to write, or to try to

  // These are from the last look that found the engine free to write.
  bytes_written: Size = 0,
  backlog: Int = 0,        // how many more frames it had written than the buffer had received
  was_free: Bool = false,  // whether that was the latest look
}

pub fn Stalls.new() -> Stalls { Stalls {} }

// Takes in what the engine was doing when the buffer had `received` this many frames.
pub fn Stalls.note(
  edit self,
  now: Duration,
  activity: Activity,
  received: Size,
  frame_bytes: FrameBytes,
) {
  // An engine that's waiting for room isn't stalled, and nor is one that can't be seen.
  claim if activity is :waiting_for_room { @owed == 0 }
  claim if activity is :unknown { @owed == old @owed }

  match activity {
    :unknown => {}
    :waiting_for_room => {
      @owed = 0
      @idle_since = now
    }
    :free(bytes_written) => {
      // It may have been waiting at any time that it wasn't seen, so then only a gain counts.
      backlog = bytes_written / frame_bytes - received
      if @was_free or backlog > @backlog { @owed = max(@owed + @backlog - backlog, 0) }
      if bytes_written != @bytes_written { @idle_since = now }
      @bytes_written = bytes_written
      @backlog = backlog
    }
  }

  @was_free = activity is :free(_)
}

// Plays `due` frames from a buffer that holds `buffered`.
pub fn Stalls.play(edit self, due: Size, buffered: Size) {
  @shortfall = max(@shortfall, @owed + due - buffered)
}
