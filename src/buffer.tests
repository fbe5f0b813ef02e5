test "a buffer that's played to its last frame has no silence" {
  var buffer = Buffer.full(10)
  buffer.advance(1ms, 10, 4)
  expect (buffer.received, buffer.played, buffer.buffered, buffer.silent) == (14, 10, 4, 0)
}

test "frames that arrive in a step are too late for that step" {
  var buffer = Buffer.full(10)
  buffer.advance(1ms, 13, 10)
  expect (buffer.received, buffer.played, buffer.buffered, buffer.silent) == (20, 10, 10, 3)
}

type Few = Int where 0 <= it <= 12

// Runs a buffer through steps of (frames due, frames on offer), one each millisecond.
fn played_through(capacity: Size, steps: [(Few, Few)]) -> Buffer {
  var buffer = Buffer.full(capacity)
  for index, (due, offered) in steps {
    buffer.advance((index + 1) * 1ms, due, min(offered, buffer.room_after(due)))
  }

  buffer
}

test "it agrees with a queue of single frames" (capacity: Few, steps: List<(Few, Few)>) {
  var queue = List.filled(capacity, true), heard = List<Bool>(), received: Int = capacity
  for (due, offered) in steps {
    for _ in 0..due { heard.push(queue.pop() else false) }
    for _ in 0..offered {
      if queue.size == capacity { break }
      queue.push(true)
      received += 1
    }
  }

  buffer = played_through(capacity, steps)
  expect buffer.received == received and buffer.buffered == queue.size
  expect buffer.played == heard.count(is_sound => is_sound)
  expect buffer.silent == heard.count(is_sound => not is_sound)
  expect buffer.asked() == heard.size
}
