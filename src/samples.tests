// Frames have two bytes in these tests.
fn judged(first: Str, second: Str, run: Str) -> Comparison {
  Reference(copy first.bytes, second, 2).judge(run)
}

test judged {
  "aabbcc", "aabbcc", "aabbcc" => :same
  "aabbcc", "aabbcc", "aabb"   => :same
  "aabbcc", "aabbcc", ""       => :same
  "aabbcc", "aabbcc", "aabXcc" => :changed(Change { first: 1, frames: 1 })
  "aabbcc", "aabbcc", "XXbbcX" => :changed(Change { first: 0, frames: 2 })
  "aabbcc", "aabbcc", "aacc"   => :changed(Change { first: 1, frames: 1 })
}

test "half a frame at the end isn't compared" {
  expect judged("aabbcc", "aabbcc", "aabbX") == :same
}

test "frames that the undisturbed runs don't agree on are neither passed nor blamed" {
  expect judged("aabbcc", "aabXcc", "aaYYcc") == :same_until(1)
  expect judged("aabbcc", "aabXcc", "aabbcc") == :same_until(1)
  expect judged("aabbcc", "aabb", "aabbcc") == :same_until(2)
  expect judged("aabbcc", "aabXcc", "aXYYcc") == :changed(Change { first: 0, frames: 1 })
}

test "the frames that were changed are the ones that are counted" (is_changed: List<Bool>) {
  expected = "abc".repeat(is_changed.size)
  actual = is_changed.map(each => if each { "abX" } else { "abc" }).join("")
  found = compare(expected, actual, 3, is_changed.size)
  expect found?.first == is_changed.find(true)
  expect (found?.frames else 0) == is_changed.count(each => each)
}
