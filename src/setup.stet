// What one run is given: how its stream is played, and what it's to do.
import ./audio { Format, due_by }
import ./pattern { Pattern }

pub data Setup {
  format: Format,
  buffer: Duration,
  link_frames: Size,  // about how much the system holds between the engine's writes and our reads
  period: Duration,  // how often the listener looks at the stream
  startup: Duration,  // how long the engine may take to begin its sound
  deadline: MonotonicTime = MonotonicTime.distant_future(),  // when the whole test has to stop
}

pub fn Setup.time_left(self) -> Duration {
  claim last Clock.monotonic returned now and result == @deadline - now

  @deadline - Clock.monotonic()
}

pub fn Setup.capacity(self) -> Size { @format.frames_in(@buffer) }

// An engine that keeps its own time hovers just below full, so within a period counts as full.
pub fn Setup.margin(self) -> Size { @format.frames_in(@period) }

// A buffer has to hold more frames than one period plays.
pub fn Setup.least_buffer(self) -> Duration {
  claim every buffer: Duration {
    (buffer >= result) == (due_by(@format, buffer) > due_by(@format, @period))
  }

  @format.time_of(@format.frames_in(@period) + 1)
}

// What one run is to do: play for `lead`, make the pauses, and play for `watch` after the last.
// It ends sooner if `max_frames` are read.
pub data Script {
  lead: Duration,
  pattern: Pattern? = none,
  watch: Duration = 0s,
  max_frames: Size,
  // Up to this many that were waiting in the link don't count toward that. A run with no pauses
  // reads them once it has played, if they come within another `lead`.
  extra_frames: Size = 0,
}

pub fn Script.most_frames(self) -> Size { @max_frames + @extra_frames }
