// Chooses which buffers or pause lengths to try, so as to find the hardest that passes in few
// tries.
import ./pattern { Span }

pub type Target = buffer | pause

// What to look for. Its values are multiples of `step`.
pub data Goal { target: Target, step: Span }

pub data Value { target: Target, time: Span }

pub Value is Shown {
  fn text(self) -> Text { "{@target.name} {@time}" }
}

// For claims: a smaller buffer is harder, and so is a longer pause.
pub spec fn hardness(value: Value) -> Int {
  match value.target {
    :buffer => -value.time.micros()
    :pause => value.time.micros()
  }
}

// The values are ranked from the easiest, which is 0. Those in `cleared..limit` are still in doubt.
pub type Search { goal: Goal, fewest_steps: Size, count: Size, cleared: Size = 0, limit: Size }
  claim @cleared <= @limit <= @count

// Searches the values from `least` to `most`. It's none if there are none.
pub fn Search.between(goal: Goal, least: Span, most: Duration) -> Search? {
  fewest_steps = least.micros().ceil_div(goal.step.micros())
  count = most / goal.step - fewest_steps + 1
  if count > 0 { Search { goal, fewest_steps, count, limit: count } } else { none }
}

// The value to try, or none if the search is over.
pub fn Search.next(self) -> Value? {
  if @cleared < @limit { @value(@next_rank()) } else { none }
}

// Takes in whether the `next` value passed.
pub fn Search.note(edit self, has_passed: Bool) {
  require @next() is not none

  if has_passed { @cleared = @next_rank() + 1 } else { @limit = @next_rank() }
}

// The easiest comes first, so that an answer never rests on a guess that easier values would pass
// when even that one fails.
fn Search.next_rank(self) -> Size {
  if @cleared == 0 { 0 } else { (@cleared + @limit) / 2 }
}

fn Search.value(self, rank: Size) -> Value {
  require rank < @count

  steps = @fewest_steps + match @goal.target {
    :buffer => @count - 1 - rank
    :pause => rank
  }

  Value { target: @goal.target, time: @goal.step * steps }
}
