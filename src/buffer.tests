test "a buffer that's played to its last frame has no silence" {
  var buffer = Buffer.full(10)
  buffer.advance(1ms, 10, 4)
  expect (buffer.received, buffer.played, buffer.buffered, buffer.silent) == (14, 10, 4, 0)
}

test "frames that arrive in a step are too late for that step" {
  var buffer = Buffer.full(10)
  buffer.advance(1ms, 13, 10)
  expect (buffer.received, buffer.played, buffer.buffered, buffer.silent) == (20, 10, 10, 3)
}

type Few = Int where 0 <= it <= 12

// Runs a buffer through steps of (frames due, frames on offer), one each millisecond.
fn played_through(capacity: Size, steps: [(Few, Few)]) -> Buffer {
  var buffer = Buffer.full(capacity)
  for index, (due, offered) in steps {
    buffer.advance((index + 1) * 1ms, due, min(offered, buffer.room_after(due)))
  }

  buffer
}

test "it agrees with a queue of single frames" (capacity: Few, steps: List<(Few, Few)>) {
  var queue = List.filled(capacity, true), heard = List<Bool>(), received: Int = capacity
  for (due, offered) in steps {
    for _ in 0..due { heard.push(queue.pop() else false) }
    for _ in 0..offered {
      if queue.size == capacity { break }
      queue.push(true)
      received += 1
    }
  }

  buffer = played_through(capacity, steps)
  expect buffer.received == received and buffer.buffered == queue.size
  expect buffer.played == heard.count(is_sound => is_sound)
  expect buffer.silent == heard.count(is_sound => not is_sound)
  expect buffer.asked() == heard.size
}

test "a trace with no dropout needed as much as the buffer ever fell" {
  expect played_through(10, []).needed() == 0
  expect played_through(10, [(2, 2), (2, 0), (2, 0), (2, 12), (2, 2)]).needed() == 6
}

test "a burst needs more than any of its pauses if the buffer can't refill between them" {
  pause: List<(Few, Few)> = [(2, 0), (2, 0), (2, 3)]
  expect played_through(12, pause).needed() == 6
  expect played_through(12, pause + pause + pause).needed() == 12
}

test "the needed size plays the trace, and one frame less doesn't" (
  capacity: Few,
  steps: List<(Few, Few)>,
) {
  buffer = played_through(capacity, steps)
  needed = buffer.needed()
  recorded = buffer.trace.map(step => (Few(step.due), Few(step.arrived)))
  expect played_through(needed, recorded).silent == 0
  if needed > 0 { expect played_through(needed - 1, recorded).silent > 0 }
}

test "each stretch of silence is one dropout" {
  buffer = played_through(4, [(3, 0), (3, 0), (0, 1), (3, 4), (3, 3), (3, 0), (3, 0)])
  expect buffer.dropouts()
    == [Dropout { position: 4, frames: 4 }, Dropout { position: 16, frames: 2 }]
}

test "a refill is timed from the given moment to the first step that's nearly full" {
  buffer = played_through(10, [(2, 2), (6, 0), (2, 4), (2, 5), (2, 4), (2, 0)])
  expect buffer.trace.map(step => step.level) == [10, 4, 6, 9, 10, 8]
  expect buffer.refill_time(2ms, 0) == 3ms
  expect buffer.refill_time(2ms, 1) == 2ms
  expect buffer.refill_time(6ms, 1) is none
}
