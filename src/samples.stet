// Compares the samples of two runs, bit for bit. Frames go by their place in the stream and not by
// when they came, so a delay alone changes nothing.
import ./audio { FrameBytes }

// `first` is the number of the first frame that differs, and `frames` is how many do.
pub data Change { first: Size, frames: Size }

// Looks at the first `count` frames of both.
pub fn compare(expected: [u8], actual: [u8], frame_bytes: FrameBytes, count: Size) -> Change? {
  require count * frame_bytes <= expected.size and count * frame_bytes <= actual.size
  claim (result is none) == (expected[..count * frame_bytes] == actual[..count * frame_bytes])
  claim if result is some(change) {
    change.first < count
      and expected[..change.first * frame_bytes] == actual[..change.first * frame_bytes]
      and expected[..(change.first + 1) * frame_bytes] != actual[..(change.first + 1) * frame_bytes]
  }

  var at: Size = 0
  while at < count * frame_bytes and expected[at] == actual[at] { at += 1 }

  if at == count * frame_bytes { return none }
  first = at / frame_bytes
  var frames: Size = 0
  for frame in first..count {
    start = frame * frame_bytes
    if expected[start..start + frame_bytes] != actual[start..start + frame_bytes] { frames += 1 }
  }

  Change { first, frames }
}

// What the engine makes when it's left alone.
pub type Reference {
  frame_bytes: FrameBytes,
  samples: List<u8>,
  pub readonly frames: Size,    // how many frames both undisturbed runs reached
  pub readonly repeated: Size,  // how many of those, from the start, were the same in both
}
  claim @repeated <= @frames and @frames * @frame_bytes <= @samples.size

// It takes two undisturbed runs to tell a change that a pause caused from an engine that never
// makes the same sound twice.
pub fn Reference.new(take first: List<u8>, second: [u8], frame_bytes: FrameBytes) -> Reference {
  claim result.samples == old first and result.frame_bytes == frame_bytes
  claim result.frames == min(result.samples.size, second.size) / frame_bytes
  claim (result.repeated == result.frames)
    == (result.samples[..result.frames * frame_bytes] == second[..result.frames * frame_bytes])

  // The repeated part is all that they agree on, and no more.
  claim result.samples[..result.repeated * frame_bytes] == second[..result.repeated * frame_bytes]
  claim if result.repeated < result.frames {
    end = (result.repeated + 1) * frame_bytes
    result.samples[..end] != second[..end]
  }

  frames = min(first.size, second.size) / frame_bytes
  repeated = compare(first, second, frame_bytes, frames)?.first else frames
  Reference { frame_bytes, samples: first, frames, repeated }
}

pub type Comparison =
  | same
  | changed(Change)
  | same_until(frame: Size)  // There's nothing to compare the frames from this one on with.

pub fn Reference.judge(self, samples: [u8]) -> Comparison {
  spec whole = samples.size / @frame_bytes * @frame_bytes
  spec known = min(whole, @repeated * @frame_bytes)
  claim (result is :changed(_)) == (samples[..known] != @samples[..known])
  claim (result is :same) == (known == whole and samples[..whole] == @samples[..whole])

  frames = samples.size / @frame_bytes
  if compare(@samples, samples, @frame_bytes, min(frames, @repeated)) is some(change) {
    return :changed(change)
  }

  if frames <= @repeated { :same } else { :same_until(@repeated) }
}
