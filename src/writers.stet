// Finds out from /proc whether an engine is writing, waiting for room or doing neither. Reading the
// link can't tell, for as long as there's sound in it.
import io
import ./engine { Activity }
import ./link { Link }
import ./tree { Pid, Tree, Unreadable }

pub data FileId { mount: Size, inode: Size }

data OpenFile { id: FileId, is_nonblocking: Bool }

data Writer { id: Pid, is_nonblocking: Bool }

// The processes that have the link open.
pub type Writers {
  link: Link,
  link_ids: List<FileId>,  // what /proc calls its two ends
  found: List<Writer> = [],
  waiter: (Writer, Pid)? = none,  // the thread that was last seen waiting for room
  last_total: Size = 0,  // what those that were found had written, when that was last counted
  bytes_written: Size = 0,  // Unlike the total, this doesn't fall when a process exits.
  read_by_last_write: Size = 0,  // how much the test had read when `bytes_written` last rose
  // Whether `bytes_written` has ever covered all that was read. If it hasn't, it can't be trusted,
  // as the system doesn't count what's written by send or splice.
  is_counted: Bool = false,
}

pub fn Writers.new(link: Link, take link_ids: List<FileId>) -> Writers {
  Writers { link, link_ids }
}

pub fn Writers.activity(edit self, processes: Tree, bytes_read: Size) -> Activity {
  @look(processes, bytes_read) catch Unreadable {
    @waiter = none
    :unknown
  }
}

fn Writers.look(edit self, processes: Tree, bytes_read: Size) -> Activity {
  // This is asked once a period, so the usual answer mustn't take a look at every thread.
  if @waiter is some((writer, thread))
      and @is_waiting(writer, sleeps_in(writer.id, thread), bytes_read) {
    return :waiting_for_room
  }

  @waiter = none
  @found = @find(processes)

  // With no writer left, the sound is complete.
  if @found.is_empty() { return :unknown }
  @count_writes(bytes_read)
  var is_hidden = false
  for writer in copy @found {
    for thread in tree.threads(writer.id) {
      function = sleeps_in(writer.id, thread)
      if @is_waiting(writer, function, bytes_read) {
        @waiter = (writer, thread)
        return :waiting_for_room
      }

      // If it's asleep and /proc won't say where, it could be waiting for room.
      if function == no_function and tree.is_asleep(writer.id, thread) { is_hidden = true }
    }
  }

  if is_hidden or not @is_counted { :unknown } else { :free(@bytes_written) }
}

// A thread that polls, or whose writes never block, could be waiting for anything. It's taken to be
// waiting for room until the link must have had some.
fn Writers.is_waiting(edit self, writer: Writer, function: Str, bytes_read: Size) -> Bool {
  if @is_wait_for_room(function) { return true }
  if not (writer.is_nonblocking or function.contains("poll") or function.contains("select")) {
    return false
  }

  @count_writes(bytes_read)
  not @link.has_room_after(bytes_read - @read_by_last_write)
}

fn Writers.count_writes(edit self, bytes_read: Size) {
  total = @found.sum(writer => written_by(writer.id).bytes)
  if total > @last_total {
    @bytes_written += total - @last_total
    @read_by_last_write = bytes_read
  }

  @last_total = total
  if @bytes_written >= bytes_read { @is_counted = true }
}

// It's none if most of the sound came from writes that weren't counted.
pub fn Writers.mean_write(self, processes: Tree, bytes_read: Size) -> Size? {
  counts = @find(processes).map(writer => written_by(writer.id)) catch Unreadable { return none }

  bytes = counts.sum(count => count.bytes)
  if bytes < bytes_read / 2 { return none }
  try bytes.checked_div(counts.sum(count => count.writes))
}

fn Writers.find(self, processes: Tree) -> List<Writer> {
  processes.everyone()
    .filter_map(id => Writer { id, is_nonblocking: (try @link_in(id)).is_nonblocking })
}

fn Writers.link_in(self, id: Pid) -> OpenFile? {
  for descriptor in descriptors(id) {
    if open_file(id, descriptor) is some(file) and @link_ids.has(file.id) { return file }
  }

  none
}

// Which of these names a kernel shows depends on its version, and on how it was compiled.
fn Writers.is_wait_for_room(self, function: Str) -> Bool {
  match @link.kind {
    :socket =>
      ["sock_alloc_send", "wait_for_wmem", "unix_stream_send"].any(name => function.contains(name))
    :pipe =>
      ["pipe_write", "pipe_wait", "wait_for_space", "splice"].any(name => function.contains(name))
  }
}

// What /proc gives for a thread that's running, or whose wait it won't show.
const no_function = "0"

// The kernel's function that a thread sleeps in.
fn sleeps_in(id: Pid, thread: Pid) -> Text {
  io.read_text("/proc/{id}/task/{thread}/wchan") catch _ { no_function }
}

pub fn open_files(id: Int) -> List<FileId> {
  descriptors(id).filter_map(descriptor => open_file(id, descriptor)?.id)
}

// It has none if it has ended, or belongs to another user.
fn descriptors(id: Int) -> List<Text> {
  io.list_names("/proc/{id}/fdinfo") catch _ { [] }
}

const o_nonblock = 0x800

// It's none if it has been closed, or the kernel is older than 5.14.
fn open_file(id: Int, descriptor: Str) -> OpenFile? {
  info = io.read_text("/proc/{id}/fdinfo/{descriptor}") catch _ { return none }
  OpenFile {
    id: FileId { mount: try field(info, "mnt_id:"), inode: try field(info, "ino:") },
    is_nonblocking: ((try field(info, "flags:", radix: 8)) & o_nonblock) != 0,
  }
}

data Written { bytes: Size, writes: Size }

// This counts its writes to any file, and those of the children that it has waited for.
fn written_by(id: Pid) -> Written {
  counts = io.read_text("/proc/{id}/io") catch _ { fail Unreadable {} }
  bytes = field(counts, "wchar:") else fail Unreadable {}
  writes = field(counts, "syscw:") else fail Unreadable {}
  Written { bytes, writes }
}

fn field(text: Str, label: Str, radix: Int = 10) -> Size? {
  digits = try text.lines().filter_map(line => line.strip_prefix(label)).first()
  Size.of(try digits.trim().parse_digits(radix))
}
