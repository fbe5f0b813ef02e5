// A simulated /proc. A test file that uses it has the same `with` line.
import system { FakeDisk }
import ./tree { Pid, Tree }

with Fs, Disk, FileInfo, FileControl = FakeDisk.new()

pub const tester: Pid = 10
pub const keeper: Pid = 11
pub const first: Pid = 12
pub const engine_tree = Tree { first, tester }

pub fn put(path: Str, text: Str) { Fs.files["/proc/{path}"] = copy text.bytes }

pub fn remove(path: Str) { _ = Fs.files.swap_remove("/proc/{path}") }

// `started` lists its children. Its start time is 100 times its id, and its program's name looks
// like the fields that follow.
pub fn add_thread(id: Pid, thread: Pid, state: Str, parent: Int, started: Str, flags: Int = 0) {
  fields = "{state} {parent} {id} 0 0 0 {flags} {"0 ".repeat(12)}{thread * 100} 0 0"
  put("{id}/task/{thread}/stat", "{thread} (a) S 1 1) {fields}\n")
  put("{id}/task/{thread}/children", started)
}
