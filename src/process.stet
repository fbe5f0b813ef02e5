// The real engine: a child process that writes to standard output, and is frozen by SIGSTOP.
import exec
import net
import sockets
import system
import tasks
import unix
import ./engine { Ending, Engine }
import ./link { Link, LinkKind }
import ./tree { Member, Pid, Tree, Unreadable }
import ./writers { Writers }

// How long the engine has to exit, between SIGTERM and SIGKILL.
pub const grace = 1s

// How long one whose output has closed gets to exit by itself, even past the test's deadline.
const least_grace = 100ms

// How long to leave a process that's about to stop, before looking at it again.
const recheck_delay = 50us

pub type Process { command: Command, link: Link, deadline: MonotonicTime, running: Running? = none }

type Running {
  child: exec.Child,
  output: net.Conn,
  writers: Writers,
  bytes_read: Size = 0,
  has_closed: Bool = false,
  ending: Ending? = none,        // set if it ended while we were waiting for it to stop
  frozen: List<Member> = [],     // its processes, once they've all been seen to stop
  to_resume: List<Member> = [],  // those besides the first that we've stopped, in that order
}

pub fn Process.new(
  program: Setting,
  arguments: [Text],
  link: Link,
  deadline: MonotonicTime,
) -> Process {
  Process { command: exec.any_program(program, arguments), link, deadline }
}

pub Process is Engine {
  fn start(edit self) -> Engine.start {
    // The engine's writers are found by the ids that /proc gives the link. Stet doesn't say which
    // descriptors a connection has, so those are the ids that appear among our files as it's
    // opened.
    tester = unix.Process.pid()
    earlier_ids = writers.open_files(tester)
    (ours, theirs) = open(@link.kind) catch NoLink {
      return :failed("its output couldn't be set up")
    }

    link_ids = writers.open_files(tester).filter(id => not earlier_ids.has(id))

    // As a tree, all that the engine started is killed with it, even if this program is killed.
    options = exec.Start { output: :conn(theirs.id()), error: :inherit, group: :tree(0s) }
    match take exec.start(@command, options) {
      :started(child) => @running = Running {
        child,
        output: ours,
        writers: Writers(@link, link_ids),
      }
      :not_runnable => return :failed("it isn't a program")
      :failed(cause) => return :failed("{cause}")
    }

    :started
  }

  fn read(edit self, edit into: List<u8>, max_bytes: Size) -> Engine.read {
    edit running = @current()
    if Net.read_some(running.output, edit into, max_bytes) is :ok(count) {
      running.bytes_read += count
      return :open
    }

    running.has_closed = true
    :closed
  }

  fn wait_for_output(edit self, longest: Duration) -> Engine.wait_for_output {
    output = @current().output.id()

    // Timer is precise, where a deadline would be rounded up to a millisecond.
    _ = tasks.cancel_when(() => Net.wait_for_any([output], []), () => { _ = Timer.sleep(longest) })
    :done
  }

  fn check_activity(edit self) -> Engine.check_activity {
    edit running = @current()
    processes = running.processes() else return :seen(:unknown)
    :seen(running.writers.activity(processes, running.bytes_read))
  }

  fn measure_writes(edit self) -> Engine.measure_writes {
    running = @current()
    processes = running.processes() else return :unknown
    mean = running.writers.mean_write(processes, running.bytes_read)
    :bytes(mean else return :unknown)
  }

  fn freeze(edit self, patience: Duration) -> Engine.freeze {
    edit running = @current()
    if Exec.signal(running.child, :stop, false) is not :done { return :not_seen_to_stop }
    signaled = Clock.monotonic()
    match tasks.limit_waits(patience, () => Exec.wait(running.child)) {
      :stopped(_) => return running.freeze_the_rest(signaled, signaled + patience)
      :exited(code) => running.ending = :exited(code)
      :killed(signal) => running.ending = :killed(signal)
      :closed | :timed_out | :canceled | :malformed => {}
    }

    :not_seen_to_stop
  }

  fn check_frozen(edit self) -> Engine.check_frozen {
    running = @current()
    if tree.stayed_frozen(running.frozen, running.members()) {
      :still_frozen
    } else {
      :may_have_run
    }
  }

  fn resume(edit self) {
    edit running = @current()
    running.frozen.clear()

    // Children go first, so that a shell with job control never finds its job stopped. A signal
    // fails only if its process has ended.
    while running.to_resume.pop() is some(member) {
      _ = unix.ProcessControl.signal_exact(member.id, member.start_time, :cont)
    }

    // This fails only if the engine has ended, or couldn't be frozen either. Both are reported.
    _ = Exec.signal(running.child, :cont, false)
  }

  fn stop(edit self) -> Engine.stop {
    running = @running.take() else panic("an engine has been started")
    if running.ending is some(ending) { return :ended(ending) }

    // One that's on its way out gets to finish, so that its own exit status is what's reported.
    patience = min(grace, max(@deadline - Clock.monotonic(), least_grace))
    is_still_running = if running.has_closed {
      tasks.limit_waits(patience, () => Exec.wait_without_reaping(running.child)) is :timed_out
    } else {
      running.is_alive()
    }

    // It may be stuck in a write, or want to flush its output as it exits.
    output = running.output.id()
    stopped = tasks.cancel_when(() => exec.stop(running.child, :term, grace), () => discard(output))
    if is_still_running { return :ended(:still_running) }
    :ended(match stopped {
      :exited(code) => :exited(code)
      :killed(signal) => :killed(signal)
      :gone | :timed_out => :unknown
    })
  }
}

fn Process.current(self) -> edit Running { @running else panic("an engine has been started") }

// It's none once the first process has been reaped. Its id may then go to a stranger, so this is
// asked each time, and never kept.
fn Running.processes(self) -> Tree? {
  Tree { first: try Pid.of(Exec.pid(@child)), tester: unix.Process.pid() }
}

// Once the first process has stopped, this stops the others, a generation at a time.
fn Running.freeze_the_rest(
  edit self,
  signaled: MonotonicTime,
  deadline: MonotonicTime,
) -> Engine.freeze {
  var since = signaled
  loop {
    members = @members()
    if tree.is_frozen(members) {
      @frozen = members
      return :frozen(since)
    }

    for member in members {
      if member.is_still or @to_resume.has(member) { continue }
      if unix.ProcessControl.signal_exact(member.id, member.start_time, :stop) is :done {
        @to_resume.push(member)
        since = Clock.monotonic()
      }
    }

    if Clock.monotonic() >= deadline { return :not_seen_to_stop }
    match Timer.sleep(recheck_delay) {
      :woke => {}
      :timed_out | :canceled | :malformed => return :not_seen_to_stop
    }
  }
}

// This is about the first process alone. `Exec.has_ended` would wait for all the others to go too.
fn Running.is_alive(self) -> Bool {
  first = @processes()?.first else return false
  not tree.is_dying(first) and unix.Process.is_alive(first)
}

// It's empty if they can't be listed just now, which never counts as frozen.
fn Running.members(self) -> List<Member> {
  processes = @processes() else return []
  processes.members() catch Unreadable { [] }
}

// Reads and drops the output until this task is canceled.
fn discard(output: net.ConnId) {
  var bytes = List<u8>()
  loop {
    match Net.read(output, edit bytes, 65_536) {
      :ok(_) => bytes.clear()
      :closed | :malformed => break
      :timed_out | :canceled => return
    }
  }

  _ = tasks.sleep(forever)
}

pub type NoLink {}

// Returns our end, and then the engine's.
fn open(kind: LinkKind) -> (net.Conn, net.Conn) {
  match kind {
    :pipe => {
      :ok(ours, theirs) = Exec.pipe() else fail NoLink {}
      (ours, theirs)
    }
    :socket => {
      :ok(ours, theirs) = Sockets.pair() else fail NoLink {}

      // The system raises this to the least that it allows.
      if Sockets.set_option(theirs, :send_buffer, :number(1)) is not :done { fail NoLink {} }
      (ours, theirs)
    }
  }
}

// Fills a spare link, to see how many bytes it holds on this system.
pub fn measure(kind: LinkKind) -> Link {
  (_ours, theirs) = open(kind)
  filler = List.filled(65_536, u8(0))
  var total: Size = 0
  loop {
    :sent(count) = Net.write_some(theirs, filler) else fail NoLink {}
    if count == 0 { return Link { kind, bytes: total } }
    total += count
  }
}

// Has this program end by a signal that it caught, and no longer catches.
pub fn end_self_by(signal: unix.SignalKind) {
  // If these two are left until the exit, about one in fifty ends up as a plain exit code.
  if signal is :quit | :xcpu {
    _ = unix.ProcessControl.signal(unix.Process.pid(), signal)
    _ = tasks.sleep(grace)
  }

  Signals.exit_with_signal(signal)
}
