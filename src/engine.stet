// What the test asks of a sound engine. It runs one copy at a time.

// How the command's own process ended by itself. One that the test had to end is `still_running`.
pub type Ending = exited(Int) | killed(signal: Int) | still_running | unknown

pub Ending is Shown {
  fn text(self) -> LogLine {
    match self {
      :exited(code) => "exit code {code}"
      :killed(signal) => "signal {signal}"
      :still_running => "the engine still running"
      :unknown => "no exit status"
    }
  }
}

// For claims: it died of a signal, or exited with a code other than 0.
pub spec fn is_a_crash(ending: Ending) -> Bool {
  ending is :killed(_) or (ending is :exited(code) and code != 0)
}

// What the engine is doing about its output.
pub type Activity =
  | waiting_for_room
  | free(bytes_written: Size)  // The link isn't holding it back. The count is from its start.
  | unknown

// Why a run of the engine gave nothing to judge.
pub type Failure =
  | not_started(LogLine)
  | ended_unheard(Ending)  // Its output ended before the buffer had filled once.
  | too_slow_to_start(waited: Duration)
  | out_of_time  // The deadline came before the buffer had filled.
  | interrupted

pub port Engine {
  start() within forever -> started | failed(LogLine)

  // Appends the bytes that have arrived, without waiting. It's :closed once no more can come.
  read(edit into: List<u8>, max_bytes: Size) -> open | closed
    guarded claim old into.size <= into.size <= old into.size + max_bytes
    claim into.starts_with(old into)

  // Returns when there may be something to read, or after `longest`.
  wait_for_output(longest: Duration) within forever -> done

  check_activity() within forever -> seen(Activity)

  // How many bytes it has written at a time, on average.
  measure_writes() within forever -> bytes(Size) | unknown

  // Suspends all of the engine's processes, and waits up to `patience` for the system to say that
  // they have stopped. `since` is when the last of them was told to.
  freeze(patience: Duration) within forever -> frozen(since: MonotonicTime) | not_seen_to_stop

  // Whether all that the last `freeze` saw stop are still stopped, and nothing else has appeared.
  check_frozen() within forever -> still_frozen | may_have_run

  resume()

  // Ends the engine, and everything that it started.
  stop() within forever -> ended(Ending)
}
