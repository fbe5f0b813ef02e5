// What a whole test is to do, and how much sound that takes.
import ./listener { Setup }
import ./pattern { Pattern }

pub type Repeats = Int where 1 <= it <= 100

pub data Plan {
  setup: Setup,
  patterns: List<Pattern>,
  lead: Duration,
  watch: Duration,
  repeats: Repeats = 1,
}

// One run with pauses. `place` is its pattern's in the plan, and `repeat` counts from 0.
pub data Attempt { place: Size, pattern: Pattern, repeat: Size }

// Each repeat's pauses land this much later, and so elsewhere in the engine's cycle.
const lead_shift = 7ms

pub fn Plan.lead_of(self, repeat: Size) -> Duration { @lead + lead_shift * repeat }

// Each pause and gap runs a little over. Without room for that, a long burst would use up the
// undisturbed runs' samples before it was done.
const overrun_allowance = 1ms

// How long the longest run plays. The undisturbed ones play for that long too.
pub fn Plan.longest_run(self) -> Duration {
  lengths = @patterns.map(pattern => pattern.duration() + overrun_allowance * (pattern.count - 1))
  @lead_of(@repeats - 1) + (lengths.max() else 0s) + @watch
}

// How many frames a buffer takes in over the longest run.
pub fn Plan.max_frames(self) -> Size { @setup.capacity() + @setup.format.frames_in(@longest_run()) }

// Each pause empties the link, which lets a fast engine get that much further ahead of playback.
// The undisturbed runs read as far, so that what it writes after the last pause can be compared.
pub fn Plan.most_ahead(self) -> Size {
  // The link may hold a part of a frame too.
  (@patterns.map(pattern => pattern.count).max() else 0) * (@setup.link_frames + 1)
}
