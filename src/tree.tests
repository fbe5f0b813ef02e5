import system { FakeDisk }
import ./fake_proc { add_thread, engine_tree, first, keeper, put, remove, tester }

with Fs, Disk, FileInfo, FileControl = FakeDisk.new()

// Process 14 was started by a second thread, and 15 is an orphan.
fn add_engine() {
  add_thread(keeper, keeper, "S", tester, "12 15 ")
  add_thread(first, first, "T", keeper, "")
  add_thread(first, 13, "T", keeper, "14 ")
  add_thread(14, 14, "T", first, "")
  add_thread(15, 15, "T", keeper, "")
}

test "orphans and any thread's children are found, each after its parent" {
  add_engine()
  add_thread(20, 20, "R", tester, "")
  found = engine_tree.members()
  expect found.map(member => (member.id, member.start_time)) == [(15, 1500), (12, 1200), (14, 1400)]
  expect is_frozen(found)
}

test "an engine isn't frozen while any thread of any process could go on" {
  add_engine()
  state = each("R", "S", "D", "T", "t", "Z")
  (id, thread) = each((first, Pid(16)), (Pid(14), Pid(14)), (Pid(15), Pid(15)))
  add_thread(id, thread, state, keeper, "")
  expect is_frozen(engine_tree.members()) == "TtZ".contains(state)
}

// Each process is started by an earlier one, or else is an orphan. All that are listed and still
// running get the signal to stop, and a parent that's running would notice or be held up by that.
test "a process is listed exactly when all of those above it have stopped" (
  choices: List<(u8, Bool)>,
  has_first_stopped: Bool,
) {
  add_thread(keeper, keeper, "S", tester, "")
  var expected = List<Pid>(), clear_above: List<Pid> = [keeper]
  processes = [(u8(0), has_first_stopped)] + choices.first_items(12)
  for at, (choice, has_stopped) in processes {
    id: Pid = first + at
    parent: Pid = keeper + Int(choice) % (at + 1)
    add_thread(id, id, if has_stopped { "T" } else { "R" }, parent, "")
    Fs.files["/proc/{parent}/task/{parent}/children"].extend("{id} ")
    if not clear_above.has(parent) { continue }
    expected.push(id)
    if has_stopped { clear_above.push(id) }
  }

  found = engine_tree.members()
  expect found.map(member => member.id).sorted() == expected
  expect is_frozen(found) == processes.all(((_, has_stopped)) => has_stopped)
}

test "an engine didn't stay frozen if a process has woken or appeared" {
  add_engine()
  earlier = engine_tree.members()
  expect stayed_frozen(earlier, earlier) and not stayed_frozen(earlier, [])

  add_thread(14, 14, "S", first, "")
  expect not stayed_frozen(earlier, engine_tree.members())

  add_thread(14, 14, "T", first, "16 ")
  add_thread(16, 16, "T", 14, "")
  expect not stayed_frozen(earlier, engine_tree.members())
}

test "a process that can't be read isn't passed over" {
  add_engine()
  path = each("14/task/14/stat", "12/task/13/children", "11/task/11/children")
  if each(true, false) { remove(path) } else { put(path, "?") }
  expect engine_tree.members() fails Unreadable {}
}

test "a running process is listed, though one of its threads ends before that's read" {
  add_engine()
  add_thread(15, 15, "R", keeper, "")
  add_thread(15, 16, "R", keeper, "")
  remove("15/task/16/stat")
  expect engine_tree.members().has(Member { id: 15, start_time: 1500, is_still: false })
}

test "if the keeper has died, no stranger is taken for part of the engine" {
  add_engine()
  add_thread(5, 5, "S", 1, "10 12 ")
  add_thread(tester, tester, "R", 5, "")
  add_thread(first, first, "T", each(1, 5), "")
  expect engine_tree.members() fails Unreadable {}
}

test "a process is dying once each of its threads is exiting or has had a fatal signal" {
  (main_flags, other_flags) = (each(0x40, 0x44, 0x640), each(0x40, 0x44, 0x448))
  add_thread(first, first, "R", keeper, "", main_flags)
  add_thread(first, 13, "R", keeper, "", other_flags)
  expect is_dying(first) == (main_flags != 0x40 and other_flags != 0x40)
  expect not is_dying(99)
}
