expect Pattern.read("50ms") == single(50ms)
expect Pattern.read("1.5s") == single(1500ms)
expect Pattern.read("5x20ms/250us") == Pattern { count: 5, length: 20ms, gap: 250us }
expect Pattern.read("1x20ms/5ms") == single(20ms)

test "a pattern needs all of its parts, and none can be zero or negative" {
  text = each(
    "",
    "50",
    "0ms",
    "-5ms",
    "x",
    "5x",
    "5x20ms",
    "5x20ms/",
    "0x1ms/1ms",
    "2x1ms/0s",
    "2x0s/1s",
  )
  expect Pattern.read(text) is none
}

test "a pattern reads back from its text" (count: Count, length: Span, gap: Span) {
  pattern = if count == 1 { single(length) } else { Pattern { count, length, gap } }
  expect Pattern.read("{pattern}") == pattern
}

expect single(50ms).duration() == 50ms
expect Pattern { count: 3, length: 20ms, gap: 5ms }.duration() == 70ms

expect survey(100ms).map(pattern => "{pattern}").join(" ")
  == "25ms 50ms 75ms 150ms 5x25ms/25ms 5x50ms/5ms"
