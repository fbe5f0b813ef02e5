import system { FakeDisk }
import ./fake_proc { add_thread, engine_tree, first, keeper, put, remove, tester }

with Fs, Disk, FileInfo, FileControl = FakeDisk.new()

const link_id = FileId { mount: 3, inode: 77 }
const socket = Link { kind: :socket, bytes: 160 }
const pipe = Link { kind: :pipe, bytes: 160 }  // Its pages have 10 bytes.

fn add_process(id: Pid, parent: Pid, function: Str, inode: Int = 77, flags: Str = "01") {
  add_thread(id, id, "S", parent, "")
  put("{parent}/task/{parent}/children", "{id} ")
  put("{id}/task/{id}/wchan", function)
  put("{id}/fdinfo/5", "pos:\t0\nflags:\t{flags}\nmnt_id:\t3\nino:\t{inode}\n")
  set_written(id, 0)
}

fn set_written(id: Pid, bytes: Int) { put("{id}/io", "rchar: 5\nwchar: {bytes}\nsyscw: 25\n") }

// It has written 100 bytes.
fn engine_in(function: Str, output: Link = pipe, flags: Str = "01") -> Writers {
  add_process(keeper, tester, "do_wait")
  add_process(first, keeper, function, flags: flags)
  set_written(first, 100)
  Writers(output, [link_id])
}

fn Writers.after(edit self, bytes_read: Size) -> Activity { @activity(engine_tree, bytes_read) }

test "an engine is waiting for room for just as long as it's blocked in a write" {
  (function, output) = each(("sock_alloc_send_pskb", socket), ("anon_pipe_write", pipe))
  var writers = engine_in(function, output)
  expect writers.after(50) == :waiting_for_room and writers.after(90) == :waiting_for_room
  put("12/task/12/wchan", "hrtimer_nanosleep")
  expect writers.after(91) == :free(100)
}

test "a process that writes to some other pipe is left out" {
  var writers = engine_in("hrtimer_nanosleep")
  add_process(13, first, "pipe_write", inode: 78)
  set_written(13, 5000)
  expect writers.after(50) == :free(100)
}

test "one that may be waiting is taken to be, until the link must have had room" {
  (function, flags) = each(("ep_poll", "01"), ("do_select", "01"), ("hrtimer_nanosleep", "04001"))
  var on_socket = engine_in(function, socket, flags), on_pipe = engine_in(function, pipe, flags)
  expect on_socket.after(50) == :waiting_for_room and on_socket.after(99) == :waiting_for_room
  expect on_pipe.after(50) == :waiting_for_room and on_pipe.after(59) == :waiting_for_room
  expect on_pipe.after(60) == :free(100)
  set_written(first, 110)
  expect on_pipe.after(61) == :waiting_for_room
}

test "what a writer wrote still counts when it has gone" {
  var writers = engine_in("do_wait")
  add_process(13, first, "hrtimer_nanosleep")
  set_written(13, 30)
  expect writers.after(50) == :free(130)
  put("12/task/12/children", "")
  expect writers.after(120) == :free(130)
  set_written(first, 105)
  expect writers.after(120) == :free(135)
}

test "an engine isn't stalled if its waits or its writes can't be seen, or it has finished" {
  var hidden = engine_in("0")
  expect hidden.after(50) == :unknown
  var writers = engine_in("hrtimer_nanosleep")
  expect writers.after(101) == :unknown
  remove("12/fdinfo/5")
  expect writers.after(50) == :unknown
}

test "the size of a write is only given if those that were counted made most of the sound" {
  writers = engine_in("0")
  expect writers.mean_write(engine_tree, 100) == 4
  expect writers.mean_write(engine_tree, 300) is none
}
