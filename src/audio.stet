// The layout and speed of a stream of raw samples. A frame has one sample for each channel.

// These bounds are far beyond any sound card's, and keep the arithmetic on frames in range.
pub type Rate = Int where 1 <= it <= 10_000_000
pub type Channels = Int where 1 <= it <= 1024

// Samples are only counted and compared, so their byte order doesn't matter.
pub table Encoding | bytes: SampleBytes {
  u8               | 1
  s16              | 2
  s24              | 3
  s32              | 4
  f32              | 4
  f64              | 8
}

pub type SampleBytes = Int where 1 <= it <= 8
pub type FrameBytes = Int where 1 <= it <= 8192

pub data Format { rate: Rate, channels: Channels, encoding: Encoding }

const micros_per_second = 1_000_000

pub fn Format.frame_bytes(self) -> FrameBytes { @channels * @encoding.bytes }

// For claims: how many whole frames have come due, this long into playback.
pub spec fn due_by(format: Format, time: Duration) -> Int {
  (time.micros() * format.rate).floor_div(1_000_000)
}

// However the two ends round, all the whole frames of `length` come due in a span that's as long.
pub proof fn span_is_due(format: Format, from: Duration, to: Duration, length: Duration) {
  require length.micros() <= to.micros() - from.micros()
  claim due_by(format, to) - due_by(format, from) >= due_by(format, length)
}

// How many whole frames are played in this time.
pub fn Format.frames_in(self, time: Duration) -> Size {
  require time >= 0s
  claim result * 1_000_000 <= time.micros() * @rate < (result + 1) * 1_000_000
  claim result == due_by(self, time)

  time.micros().mul_div(@rate, micros_per_second, :floor) else panic("no run lasts for centuries")
}

// How long these frames take to play. It's rounded up, so a buffer of that length holds them all.
pub fn Format.time_of(self, frames: Size) -> Duration {
  claim (result.micros() - 1) * @rate < frames * 1_000_000 <= result.micros() * @rate

  micros = frames.mul_div(micros_per_second, @rate, :ceiling) else {
    panic("no run lasts for centuries")
  }

  Duration.checked_from_micros(micros) else panic("no run lasts for centuries")
}

const cd = Format { rate: 44_100, channels: 2, encoding: :s16 }

expect cd.frame_bytes() == 4
expect Format { rate: 96_000, channels: 6, encoding: :s24 }.frame_bytes() == 18
expect cd.frames_in(1ms) == 44 and cd.frames_in(24h) == 3_810_240_000
expect cd.time_of(44_100) == 1s and cd.time_of(1) == 23us

test "a sample has as many bits as its encoding's name says" {
  encoding = each(Encoding.all)
  expect encoding.name[1..] == "{encoding.bytes * 8}"
}

test "a buffer as long as some frames take holds them all" (format: Format, frames: u32) {
  expect format.frames_in(format.time_of(frames)) >= frames
}
