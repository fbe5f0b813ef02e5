// Finds all of an engine's processes in /proc, and whether each has stopped. A signal to the
// engine's group isn't enough, since wrappers such as `timeout` and `setsid` leave that group.
import io

pub type Pid = Int where it > 1

// An engine's processes: the `first`, which runs its command, and all that came from that one.
// `tester` is this program's own id.
pub data Tree { first: Pid, tester: Int }

// With its `start_time`, an id names one process even if the id is used again.
pub data Member { id: Pid, start_time: Int, is_still: Bool }

// /proc didn't say, as when a process ends while it's being read.
pub data Unreadable {}

// The processes, each after its parent. The list is only whole if they're all still, since the
// children of one that's running are left out. It's too soon to stop those: a shell would see its
// job stop, and a parent in vfork could never stop at all.
pub fn Tree.members(self) -> List<Member> {
  var found = List<Member>(), ids = @roots()
  while ids.pop() is some(id) {
    its_threads = threads(id)
    main_thread = read_stat(id, id)

    // While it runs, its other threads may come and go faster than they can be read.
    has_stopped = is_still(main_thread.state)
      and its_threads.all(thread => thread == id or is_still(read_stat(id, thread).state))

    found.push(Member { id, start_time: main_thread.start_time, is_still: has_stopped })
    if has_stopped { ids.append(children(id, its_threads)) }
  }

  found
}

// The engine's processes, running or not, each after its parent. If one ends while it's being read,
// its children are left out.
pub fn Tree.everyone(self) -> List<Pid> {
  var found = List<Pid>(), ids = @roots()
  while ids.pop() is some(id) {
    found.push(id)
    ids.append(children(id, threads(id)) catch Unreadable { [] })
  }

  found
}

fn Tree.roots(self) -> List<Pid> {
  // The runtime starts the engine through a keeper, which adopts its orphans. If that has died,
  // the new parent's children are other people's programs, and must not be frozen.
  keeper = Pid.of(read_stat(@first, @first).parent) else fail Unreadable {}
  if read_stat(keeper, keeper).parent != @tester { fail Unreadable {} }
  children(keeper, threads(keeper))
}

pub fn is_frozen(found: [Member]) -> Bool {
  claim result == (found.size > 0 and every member in found { member.is_still })

  not found.is_empty() and found.all(member => member.is_still)
}

// A process that's only in the `later` list was running, unseen, when the first was made.
pub fn stayed_frozen(earlier: [Member], later: [Member]) -> Bool {
  claim result
    == (later.size > 0 and every member in later { member.is_still and earlier.has(member) })

  is_frozen(later) and later.all(member => earlier.has(member))
}

// The kernel's PF_EXITING and PF_SIGNALED.
const dying_flags = 0x404

// A process that has crashed can take seconds to dump its core and free its memory.
pub fn is_dying(id: Pid) -> Bool {
  threads(id).all(thread => {
    // A thread that can't be read has gone.
    stat = read_stat(id, thread) catch Unreadable { return thread != id }
    (stat.flags & dying_flags) != 0
  }) catch Unreadable {
    false
  }
}

// Stopped by a signal or a debugger, or dead. A thread that only sleeps could wake and write.
fn is_still(state: Str) -> Bool { state is "T" | "t" | "Z" | "X" }

pub fn is_asleep(id: Pid, thread: Pid) -> Bool { read_stat(id, thread).state == "S" }

pub fn threads(id: Pid) -> List<Pid> {
  names = io.list_names("/proc/{id}/task") catch _ { fail Unreadable {} }
  names.map(name => read_pid(name))
}

// Linux lists a child under the thread that started it.
fn children(id: Pid, its_threads: [Pid]) -> List<Pid> {
  its_threads.flat_map(thread => {
    listed = io.read("/proc/{id}/task/{thread}/children") catch _ { fail Unreadable {} }
    listed.words().map(word => read_pid(word))
  })
}

fn read_pid(digits: [u8]) -> Pid {
  number = digits.to_int() else fail Unreadable {}
  Pid.of(number) else fail Unreadable {}
}

data Stat { state: Text, parent: Int, flags: Int, start_time: Int }

fn read_stat(id: Pid, thread: Pid) -> Stat {
  line = io.read("/proc/{id}/task/{thread}/stat") catch _ { fail Unreadable {} }
  parse_stat(line) else fail Unreadable {}
}

// The fields follow the program's name, which is in parentheses and may hold any bytes.
fn parse_stat(line: [u8]) -> Stat? {
  (_, some(after_name)) = line.cut_last(')') else return none
  fields = (try after_name.utf8()).words().list()
  Stat {
    state: try fields.get(0),
    parent: try (try fields.get(1)).to_int(),
    flags: try (try fields.get(6)).to_int(),
    start_time: try (try fields.get(19)).to_int(),
  }
}
