// Chooses which buffers or pause lengths to try, so as to find the hardest that passes in few
// tries.
import ./pattern { Span }

pub type Target = buffer | pause

// What to look for. Its values are multiples of `step`.
pub data Goal { target: Target, step: Span }

pub data Value { target: Target, time: Span }

pub Value is Shown {
  fn text(self) -> Text { "{@target.name} {@time}" }
}

// For claims: a smaller buffer is harder, and so is a longer pause.
pub spec fn hardness(value: Value) -> Int {
  match value.target {
    :buffer => -value.time.micros()
    :pause => value.time.micros()
  }
}

// For claims: the multiples of the goal's step from `least` to `most` are the values.
pub spec fn is_value(value: Value, goal: Goal, least: Duration, most: Duration) -> Bool {
  value.target == goal.target
    and least <= value.time <= most
    and value.time.micros() % goal.step.micros() == 0
}

// For claims: no value is harder than `passed` and easier than `failed`. Without one of them, the
// other is at an end of the range.
pub spec fn are_adjacent(
  passed: Value?,
  failed: Value?,
  goal: Goal,
  least: Duration,
  most: Duration,
) -> Bool {
  stride = if goal.target is :buffer { -goal.step.micros() } else { goal.step.micros() }
  match (passed, failed) {
    (some(easier), some(harder)) => harder.time.micros() == easier.time.micros() + stride
    (some(hardest), none) => not (least.micros() <= hardest.time.micros() + stride <= most.micros())
    (none, some(easiest)) => not (least.micros() <= easiest.time.micros() - stride <= most.micros())
    (none, none) => false
  }
}

// The values are ranked from the easiest, which is 0. Those in `cleared..failed_from` are still in
// doubt.
pub type Search {
  pub readonly goal: Goal,
  pub readonly least: Span,
  pub readonly most: Duration,
  fewest_steps: Size,
  count: Size,
  cleared: Size = 0,
  failed_from: Size,
}
  claim @cleared <= @failed_from <= @count and @count > 0
  claim @fewest_steps == @least.micros().ceil_div(@goal.step.micros())
  claim @fewest_steps + @count - 1 == @most.micros() / @goal.step.micros()

// Searches the values from `least` to `most`. It's none if there are none.
pub fn Search.between(goal: Goal, least: Span, most: Duration) -> Search? {
  claim if result is some(search) {
    (search.goal, search.least, search.most) == (goal, least, most)
      and search.passed() is none
      and search.failed() is none
  }

  claim if result is none {
    every value: Value { not is_value(value, goal, least, most) }
  }

  fewest_steps = least.micros().ceil_div(goal.step.micros())
  count = most / goal.step - fewest_steps + 1
  if count > 0 {
    Search { goal, least, most, fewest_steps, count, failed_from: count }
  } else {
    none
  }
}

// The hardest value that has passed.
pub fn Search.passed(self) -> Value? {
  if @cleared > 0 { @value(@cleared - 1) } else { none }
}

// The easiest value that has failed.
pub fn Search.failed(self) -> Value? {
  if @failed_from < @count { @value(@failed_from) } else { none }
}

// The value to try, or none if the search is over.
pub fn Search.next(self) -> Value? {
  claim if result is some(value) {
    is_value(value, @goal, @least, @most)
      and (if @passed() is some(passed) { hardness(passed) < hardness(value) } else { true })
      and (if @failed() is some(failed) { hardness(value) < hardness(failed) } else { true })
  }

  claim if result is none { are_adjacent(@passed(), @failed(), @goal, @least, @most) }

  if @cleared < @failed_from { @value(@next_rank()) } else { none }
}

// Takes in whether the `next` value passed.
pub fn Search.note(edit self, has_passed: Bool) {
  require @next() is not none
  claim @passed() == if has_passed { (old self).next() } else { (old self).passed() }
  claim @failed() == if has_passed { (old self).failed() } else { (old self).next() }

  if has_passed { @cleared = @next_rank() + 1 } else { @failed_from = @next_rank() }
}

// The easiest comes first, so that each value that's assumed to pass lies between two that did.
fn Search.next_rank(self) -> Size {
  if @cleared == 0 { 0 } else { (@cleared + @failed_from) / 2 }
}

fn Search.value(self, rank: Size) -> Value {
  require rank < @count

  steps = @fewest_steps + match @goal.target {
    :buffer => @count - 1 - rank
    :pause => rank
  }

  Value { target: @goal.target, time: @goal.step * steps }
}
