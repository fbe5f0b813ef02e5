// What a whole test is to do, and how much sound that takes.
import ./audio { due_by }
import ./pattern { Pattern }
import ./search { Goal, Search, Value }
import ./setup { Setup }

pub type Repeats = Int where 1 <= it <= 100

pub data Plan {
  setup: Setup,
  patterns: List<Pattern>,
  lead: Duration,
  watch: Duration?,  // If it's none, it follows the run's buffer.
  repeats: Repeats = 1,
  goal: Goal? = none,  // what to search for with each pattern
}

// One run with pauses. `place` is its pattern's in the plan, and `repeat` counts from 0.
pub data Attempt { place: Size, pattern: Pattern, value: Value?, repeat: Size }

// The pauses to make, which are the pattern's own unless a length is being tried.
pub fn Attempt.pauses(self) -> Pattern {
  claim (result.count, result.gap) == (@pattern.count, @pattern.gap)
  claim result.length == if @value?.target == :pause { @value?.time } else { @pattern.length }

  if @value is some(Value { target: :pause, time }) {
    Pattern { ..@pattern, length: time }
  } else {
    @pattern
  }
}

// The plan's own setup, unless a buffer is being tried. An undisturbed run has no attempt.
pub fn Plan.setup_of(self, attempt: Attempt?) -> Setup {
  claim result == Setup { ..@setup, buffer: result.buffer }
  claim result.buffer
    == if attempt?.value?.target == :buffer { attempt?.value?.time } else { @setup.buffer }

  if attempt?.value is some(Value { target: :buffer, time }) {
    Setup { ..@setup, buffer: time }
  } else {
    @setup
  }
}

pub fn Plan.watch_of(self, attempt: Attempt?) -> Duration {
  claim @watch is none or result == @watch

  // No plan may last for longer than this, and a time of many centuries would be clamped.
  claim if @watch is none and result <= 24h {
    due_by(@setup.format, result - 1s)
      >= due_by(@setup.format, @setup_of(attempt).buffer) + @setup.link_frames
  }

  @watch else (1s + @setup_of(attempt).buffer + @setup.format.time_of(@setup.link_frames))
}

// For claims: the ends of a search's range.
pub spec fn Plan.ends(self, goal: Goal, pattern: Pattern) -> (Duration, Duration) {
  match goal.target {
    :buffer => (@setup.least_buffer(), @setup.buffer)
    :pause => (1us, pattern.length)
  }
}

// It's none if there's no value to try.
pub fn Plan.search_of(self, goal: Goal, pattern: Pattern) -> Search? {
  claim if result is some(search) {
    search.goal == goal
      and (search.least, search.most) == @ends(goal, pattern)
      and search.passed() is none
      and search.failed() is none
  }

  match goal.target {
    :buffer => Search.between(goal, @setup.least_buffer(), @setup.buffer)
    :pause => Search.between(goal, 1us, pattern.length)
  }
}

// Each repeat's pauses land this much later, and so elsewhere in the engine's cycle.
const lead_shift = 7ms

pub fn Plan.lead_of(self, repeat: Size) -> Duration { @lead + lead_shift * repeat }

// Each pause and gap runs a little over. Without room for that, a long burst would use up the
// undisturbed runs' samples before it was done.
const overrun_allowance = 1ms

// How long the longest run plays. The undisturbed ones play for that long too. No value that a
// search tries makes a run longer.
pub fn Plan.longest_run(self) -> Duration {
  lengths = @patterns.map(pattern => pattern.duration() + overrun_allowance * (pattern.count - 1))
  @lead_of(@repeats - 1) + (lengths.max() else 0s) + @watch_of(none)
}

// How many frames a buffer takes in over the longest run.
pub fn Plan.max_frames(self) -> Size { @setup.capacity() + @setup.format.frames_in(@longest_run()) }

// Each pause empties the link, which lets a fast engine get that much further ahead of playback.
// The undisturbed runs read as far, so that what it writes after the last pause can be compared.
pub fn Plan.most_ahead(self) -> Size {
  // The link may hold a part of a frame too.
  (@patterns.map(pattern => pattern.count).max() else 0) * (@setup.link_frames + 1)
}
