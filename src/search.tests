// The times that a search tries, in order.
fn tried(take search: Search, passes: fn(Duration) -> Bool) -> List<Duration> {
  var times = List<Duration>()
  while search.next() is some(value) {
    times.push(value.time)
    search.note(passes(value.time))
  }

  times
}

fn search_of(target: Target, step: Span, least: Span, most: Duration) -> Search {
  Search.between(Goal { target, step }, least, most) else panic("it has values")
}

test "the easiest value comes first, and then the middle of those that are left" {
  expect tried(search_of(:buffer, 10ms, 1us, 85ms), time => time >= 30ms)
    == [80ms, 40ms, 20ms, 30ms]
  expect tried(search_of(:pause, 10ms, 1us, 85ms), time => time <= 30ms) == [10ms, 50ms, 30ms, 40ms]
}

test "a search is over if the easiest value fails" {
  expect tried(search_of(:buffer, 10ms, 1us, 85ms), _ => false) == [80ms]
  expect tried(search_of(:pause, 10ms, 1us, 85ms), _ => false) == [10ms]
}

test "a range has both of its ends, if they're multiples of the step" {
  goal = Goal { target: each(Target.all), step: 10ms }
  expect Search.between(goal, 20ms, 20ms)?.next()?.time == 20ms
  expect Search.between(goal, 20_001us, 29_999us) is none
  expect Search.between(goal, 1us, 9_999us) is none
}

// From 100us to 24h, in steps of 100us.
type Steps = Int where 1 <= it <= 864_000_000

// The values pass or fail by the bits of `luck`, however little sense that makes.
fn check_search(target: Target, fewest: Int, count: Int, luck: u32) {
  least = fewest * 100us
  most = least + (count - 1) * 100us
  var passed = List<Duration>(), failed = List<Duration>()
  times = tried(search_of(target, 100us, least - 99us, most + 99us), time => {
    has_passed = ((Int(luck) >> (passed.size + failed.size)) & 1) == 0
    if has_passed { passed.push(time) } else { failed.push(time) }
    has_passed
  })

  expect times.all(time => least <= time <= most and time.micros() % 100 == 0)
  expect times.all(time => times.count(other => other == time) == 1)

  // So there are at most 1 + log2(count) tries, rounded up.
  expect times.size == 1 or 2.pow(times.size - 2) < count
  match target {
    :buffer =>
      expect (passed.min() else (most + 100us)) - (failed.max() else (least - 100us)) == 100us
    :pause =>
      expect (failed.min() else (most + 100us)) - (passed.max() else (least - 100us)) == 100us
  }
}

test "any search of a few values ends with a step between what passed and what failed" {
  for count in 1..=33 {
    for luck in 0..128 {
      for target in Target.all { check_search(target, 3, count, u32(luck)) }
    }
  }
}

test "so does one of any size" (target: Target, fewest: Steps, count: Steps, luck: u32) {
  check_search(target, fewest, count, luck)
}
