// A plan of pauses: a single one, such as 50ms, or a burst, such as 5x20ms/10ms.
import time

pub type Count = Int where it >= 1
pub type Span = Duration where it > 0s

// `gap` is how long the engine runs between two pauses.
pub data Pattern { count: Count, length: Span, gap: Span }

pub fn single(length: Span) -> Pattern { Pattern { count: 1, length, gap: length } }

// From the start of the first pause to the end of the last.
pub fn Pattern.duration(self) -> Duration { @length * @count + @gap * (@count - 1) }

pub Pattern is Shown {
  fn text(self) -> Text {
    if @count == 1 { "{@length}" } else { "{@count}x{@length}/{@gap}" }
  }
}

pub Pattern is FromText {
  misfit = "must be a length, such as 50ms, or COUNTxLENGTH/GAP, such as 5x20ms/10ms"

  fn read(text: Str) -> Pattern? {
    (before, some(after)) = text.cut('x') else return single(try read_span(text))
    (length_text, some(gap_text)) = after.cut('/') else return none
    count = try Count.of(try before.parse_digits(10))
    length = try read_span(length_text)
    gap = try read_span(gap_text)
    if count == 1 { single(length) } else { Pattern { count, length, gap } }
  }
}

fn read_span(text: Str) -> Span? { Span.of(try time.parse_duration(text)) }

// What's tried if the user names no pattern: single pauses on both sides of the buffer's length,
// a burst that leaves time to recover, and one that hardly does.
pub fn survey(buffer: Duration) -> List<Pattern> {
  require buffer >= 100us

  [
    single(buffer / 4),
    single(buffer / 2),
    single(buffer * 3 / 4),
    single(buffer * 3 / 2),
    Pattern { count: 5, length: buffer / 4, gap: buffer / 4 },
    Pattern { count: 5, length: buffer / 2, gap: buffer / 20 },
  ]
}
