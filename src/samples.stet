// Compares the samples of two runs, bit for bit. Frames go by their place in the stream and not by
// when they came, so a delay alone changes nothing.
import ./audio { FrameBytes }

// `first` is the number of the first frame that differs, and `frames` is how many do.
pub data Change { first: Size, frames: Size }

// Looks at the first `count` frames of both.
pub fn compare(expected: [u8], actual: [u8], frame_bytes: FrameBytes, count: Size) -> Change? {
  require count * frame_bytes <= expected.size and count * frame_bytes <= actual.size
  claim (result is none) == (expected[..count * frame_bytes] == actual[..count * frame_bytes])
  claim if result is some(change) {
    change.first < count
      and expected[..change.first * frame_bytes] == actual[..change.first * frame_bytes]
      and expected[..(change.first + 1) * frame_bytes] != actual[..(change.first + 1) * frame_bytes]
  }

  claim if result is some(change) {
    change.frames == changed_frames(expected, actual, frame_bytes, count)
  }

  at = expected[..count * frame_bytes].common_prefix(actual).size
  if at == count * frame_bytes { return none }
  first = at / frame_bytes
  var frames: Size = 0
  for frame in first..count {
    start = frame * frame_bytes
    if expected[start..start + frame_bytes] != actual[start..start + frame_bytes] { frames += 1 }
  }

  Change { first, frames }
}

// How many of the first `count` frames differ.
spec fn changed_frames(expected: [u8], actual: [u8], frame_bytes: Int, count: Int) -> Int {
  range_list(0, count)
    .count(frame => frame_at(expected, frame_bytes, frame) != frame_at(actual, frame_bytes, frame))
}

spec fn frame_at(samples: [u8], frame_bytes: Int, frame: Int) -> [u8] {
  start = frame * frame_bytes
  if 0 <= start <= start + frame_bytes <= samples.size {
    samples[start..start + frame_bytes]
  } else {
    []
  }
}

// What the engine makes when it's left alone.
pub type Reference {
  pub readonly frame_bytes: FrameBytes,
  pub readonly samples: List<u8>,
  pub readonly second: ProofOnly<List<u8>>,  // the other undisturbed run's samples
  pub readonly frames: Size,  // how many frames both undisturbed runs reached
  pub readonly repeated: Size,  // how many of those, from the start, were the same in both
}
  claim @repeated <= @frames and @frames * @frame_bytes <= @samples.size
  claim @frames == min(@samples.size, @second.size) / @frame_bytes
  claim agree(@samples, @second, @repeated * @frame_bytes)
  claim not agree(@samples, @second, (@repeated + 1) * @frame_bytes)

// Whether both have this many bytes, and those are the same.
pub spec fn agree(a: [u8], b: [u8], bytes: Int) -> Bool {
  0 <= bytes <= a.size and bytes <= b.size and a[..bytes] == b[..bytes]
}

// Each whole frame of `run` is what both undisturbed runs had there.
pub spec fn is_unchanged(run: [u8], first: [u8], second: [u8], frame_bytes: FrameBytes) -> Bool {
  whole = run.size / frame_bytes * frame_bytes
  agree(run, first, whole) and agree(run, second, whole)
}

// By some frame of `run`, it has parted from the undisturbed runs, though they still agree.
pub spec fn is_changed(run: [u8], first: [u8], second: [u8], frame_bytes: FrameBytes) -> Bool {
  any frames in 0..=run.size / frame_bytes { has_parted(run, first, second, frames * frame_bytes) }
}

spec fn has_parted(run: [u8], first: [u8], second: [u8], bytes: Int) -> Bool {
  agree(first, second, bytes) and not agree(run, first, bytes)
}

// It takes two undisturbed runs to tell a change that a pause caused from an engine that never
// makes the same sound twice.
pub fn Reference.new(take first: List<u8>, second: [u8], frame_bytes: FrameBytes) -> Reference {
  claim result.samples == old first
    and result.second == second
    and result.frame_bytes == frame_bytes

  frames = min(first.size, second.size) / frame_bytes
  repeated = compare(first, second, frame_bytes, frames)?.first else frames
  Reference { frame_bytes, samples: first, second: proof_only(second), frames, repeated }
}

pub type Comparison =
  | same
  | changed(Change)
  | same_until(frame: Size)  // There's nothing to compare the frames from this one on with.

pub fn Reference.judge(self, samples: [u8]) -> Comparison {
  spec whole = samples.size / @frame_bytes * @frame_bytes
  spec known = min(whole, @repeated * @frame_bytes)
  claim (result is :changed(_)) == (samples[..known] != @samples[..known])
  claim (result is :same) == (known == whole and samples[..whole] == @samples[..whole])

  claim if result is :changed(change) {
    agree(samples, @samples, change.first * @frame_bytes)
      and has_parted(samples, @samples, @second, (change.first + 1) * @frame_bytes)
      and change.frames == changed_frames(
        @samples,
        samples,
        @frame_bytes,
        min(samples.size / @frame_bytes, @repeated),
      )
  }

  // So they agree up to any frame before that one, and up to none after it.
  claim if result is :changed(change) {
    every frames: Size {
      agree(samples, @samples, frames * @frame_bytes) == (frames <= change.first)
    }
  }

  // The answer only depends on what the three runs hold.
  claim (result is :changed(_)) == is_changed(samples, @samples, @second, @frame_bytes)
  claim (result is :same) == is_unchanged(samples, @samples, @second, @frame_bytes)

  frames = samples.size / @frame_bytes
  if compare(@samples, samples, @frame_bytes, min(frames, @repeated)) is some(change) {
    return :changed(change)
  }

  if frames <= @repeated { :same } else { :same_until(@repeated) }
}
