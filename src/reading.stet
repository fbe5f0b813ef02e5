// Reads the engine's output without playing it, and waits for it.
import ./engine { Engine, Failure }

pub type Reading = complete | closed | late

pub fn read_until(edit samples: List<u8>, wanted: Size, longest: Duration) -> Reading {
  claim samples.starts_with(old samples) and holds_all_that_was_read(samples)
  claim if fails { fails :interrupted }

  deadline = Clock.monotonic() + longest
  loop {
    if Engine.read(edit samples, wanted - samples.size) is :closed { return :closed }
    if samples.size == wanted { return :complete }
    time_left = deadline - Clock.monotonic()
    if time_left <= 0s { return :late }
    wait_for_output(time_left)
  }
}

pub fn empty_link(edit samples: List<u8>, max_bytes: Size) {
  claim only_gained_reads(samples, old samples)

  while samples.size < max_bytes {
    had = samples.size
    if Engine.read(edit samples, max_bytes - had) is :closed or samples.size == had { return }
  }
}

pub fn wait_for_output(longest: Duration) {
  claim if fails { fails :interrupted }

  if Engine.wait_for_output(longest) is not :done { fail Failure.interrupted }
}

// Each read adds to the same list, so the last one leaves it whole.
pub spec fn holds_all_that_was_read(samples: [u8]) -> Bool {
  last Engine.read(into, _) returned _ and samples == into
}

// The samples were only added to, and only by reads.
pub spec fn only_gained_reads(samples: [u8], earlier: [u8]) -> Bool {
  samples.starts_with(earlier)
    and if Engine.read never called { samples == earlier } else { holds_all_that_was_read(samples) }
}
