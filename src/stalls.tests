// A full buffer of 3 plays and receives a frame of one byte at each look.
fn after(looks: [Activity]) -> Stalls {
  var stalls = Stalls()
  for at, activity in looks {
    stalls.note(at * 1ms, activity, 3 + at, 1)
    stalls.play(1, 3)
  }

  stalls
}

fn having_written(counts: [Size]) -> List<Activity> { counts.map(count => Activity.free(count)) }

test "stalls add up unless the engine makes up for them in between" {
  expect after(having_written([50, 50, 50, 53, 53, 53])).shortfall == 0
  expect after(having_written([50, 50, 50, 51, 51, 51])).shortfall == 2
}

test "what's written ahead of a stall doesn't cover it" {
  stalls = after(having_written([10, 99, 99, 99, 99]))
  expect stalls.shortfall == 1 and stalls.idle_since == 1ms
}

test "a wait for room ends a stall, and a time that wasn't seen doesn't add to one" {
  stall = having_written([50, 50, 50])
  expect after(stall + [:waiting_for_room] + stall).shortfall == 0
  expect after(stall + [:unknown, :unknown, :free(50)]).shortfall == 0
  expect after(stall + [:unknown] + stall).shortfall == 2
}
