// stutter [OPTIONS] ENGINE [ARGUMENT...]
//
// Freezes a sound engine for planned moments, and reports which patterns of pauses would empty its
// listener's buffer or change its samples.
import cli
import io
import sockets
import tasks
import unix { SignalKind }
import ./audio { Format }
import ./engine { Engine, Failure }
import ./link { LinkKind }
import ./pattern { Pattern, Span }
import ./plan { Attempt, Plan, Repeats }
import ./process { Process }
import ./report
import ./results { Results, found_a_fault }
import ./search { Goal, Target }
import ./session
import ./setup { Setup }
import ./warnings

// Freezes a sound engine for planned moments, and reports dropouts and changed samples.
// ENGINE writes raw samples to standard output.
data Options {
  engine: cli.Setting,
  arguments: cli.Rest,
  rate: audio.Rate = 48_000,      // frames a second
  channels: audio.Channels = 2,   // samples in a frame
  format: audio.Encoding = :s16,  // the type of a sample
  buffer: Time = 100ms,           // how much the listener's buffer holds
  pause: List<Pattern>,           // a pause to try, as 50ms, or a burst, as 5x20ms/10ms
  // runs of each pattern, each with 7ms more lead (by default 1, or 3 with --find)
  repeat: Repeats?,
  find: Target?,       // search for the smallest buffer up to -b, or the longest pause up to -p's
  step: Time?,         // with --find, try multiples of this (1ms by default)
  brief: Bool,         // with --find, print only the answers
  lead: Time = 250ms,  // how long to play before the first pause
  // how long to play after the last (by default, 1s more than the buffer and the link hold)
  watch: Time?,
  period: Time = 1ms,   // how often the listener looks at the stream
  startup: Time = 10s,  // how long the engine may take to begin
  limit: Time?,         // stop the whole test after this long, and report what it has
  pipe: Bool,           // give the engine a pipe, and not a small socket
}
  where step is none or find is not none, "--step needs --find",
    not brief or find is not none, "--brief needs --find",
    find != :buffer or not pause.is_empty(), "--find buffer needs a --pause"

Options is cli.Cli {
  engine as "ENGINE"
  arguments as "ARGUMENT"
  rate as "-r --rate HZ"
  channels as "-c --channels N"
  format as "-f --format"
  buffer as "-b --buffer TIME"
  pause as "-p --pause PATTERN"
  repeat as "--repeat N"
  find as "--find WHAT"
  step as "--step TIME"
  lead as "--lead TIME"
  watch as "--watch TIME"
  period as "--period TIME"
  startup as "--startup TIME"
  limit as "--limit TIME"
}

// A run's samples are kept in memory, which a day of sound would already strain.
const max_run = 24h

type Time = Duration where 100us <= it <= max_run, "has to be from 100us to 24h"

const could_not_test: u8 = 2

fn make_plan(options: Options, link_bytes: Size, began: MonotonicTime) -> Plan {
  // The test is of the stream, the buffer and the patterns that were asked for.
  claim if succeeds {
    format = result.setup.format
    (format.rate, format.channels, format.encoding)
        == (options.rate, options.channels, options.format)
      and (result.setup.buffer, result.setup.period) == (options.buffer, options.period)
      and result.setup.link_frames == link_bytes / format.frame_bytes()
      and result.setup.deadline == began + (options.limit else forever)
      and result.lead == options.lead
      and result.repeats == (options.repeat else if options.find is none { 1 } else { 3 })
      and result.goal?.target == options.find
      and (result.goal is none or result.goal?.step == (options.step else 1ms))
      and result.watch == options.watch
      and (options.pause.is_empty() or result.patterns == options.pause)
  }

  // Unless the user chose otherwise, a run's full buffer and a full link are played out a second
  // before its watch ends, so they can't hide an engine that hangs.
  claim if succeeds and options.watch is none {
    every attempt: Attempt? {
      buffer = result.setup_of(attempt).buffer
      if 0s < buffer <= options.buffer {
        audio.due_by(result.setup.format, result.watch_of(attempt) - 1s)
          >= audio.due_by(result.setup.format, buffer) + result.setup.link_frames
      }
    }
  }

  // Every pattern has a value to try.
  claim if succeeds and result.goal is some(goal) {
    every pattern in result.patterns { result.search_of(goal, pattern) is not none }
  }

  Options { rate, channels, buffer, period, startup, lead, watch, .. } = options
  format = Format { rate, channels, encoding: options.format }
  link_frames = link_bytes / format.frame_bytes()
  deadline = began + (options.limit else forever)
  setup = Setup { format, buffer, link_frames, period, startup, deadline }
  if buffer < setup.least_buffer() {
    fail cli.invalid("stutter", "--buffer has to hold more frames than one --period plays")
  }

  patterns: List<Pattern> = if not options.pause.is_empty() {
    copy options.pause
  } else if options.find is none {
    pattern.survey(buffer)
  } else {
    [pattern.single(buffer)]
  }

  goal = options.find.map(target => Goal { target, step: options.step else 1ms })
  repeats = options.repeat else if goal is none { 1 } else { 3 }
  plan = Plan { setup, patterns, lead, watch, repeats, goal }
  if plan.longest_run() > max_run { fail cli.invalid("stutter", "a run can't last over 24h") }
  if goal is some(wanted)
      and plan.patterns.first_where(each => plan.search_of(wanted, each) is none) is some(empty) {
    fail cli.invalid(
      "stutter",
      "{empty} has no {wanted.target.name} to try that's a multiple of --step",
    )
  }

  plan
}

fn run_test(plan: Plan, link: LinkKind, is_brief: Bool) -> u8 {
  claim before session.run(given) { given == plan }

  // What's printed is the report on this test's results.
  claim before report.render(given, shown, briefly) {
    given == plan
      and briefly == is_brief
      and last session.run returned results
      and identical(results, shown)
  }

  claim before io.write_stdout(bytes) { last report.render returned text and bytes == text.bytes }

  // Success is only reported if every pattern was tried and every run was ok, and a fault only if
  // one had a fault.
  claim if plan.goal is none {
    (result == 0)
      == (io.write_stdout returned _ and any session.run returned results {
        results.trials.size == 2 + plan.patterns.size * plan.repeats
          and results.trials.all(trial => trial.verdict.outcome() is :passed)
      })
  }

  claim if plan.goal is none {
    (result == 1)
      == (io.write_stdout returned _ and any session.run returned results {
        results.trials.any(trial => trial.verdict.outcome() is :failed)
      })
  }

  // A search only succeeds if every pattern has an answer, and it met no fault of the engine's.
  claim if plan.goal is not none {
    (result == 0)
      == (io.write_stdout returned _ and any session.run returned results {
        results.answers.size == plan.patterns.size
          and results.answers.all(answer => answer.is_finished and answer.passed is not none)
          and not found_a_fault(results)
      })
  }

  claim if plan.goal is not none {
    (result == 1)
      == (io.write_stdout returned _
        and any session.run returned results { found_a_fault(results) })
  }

  // Changed data or a crash is never hidden, whichever run it came in.
  claim result == 1 or io.write_stdout failed _ or every session.run returned results {
    results.trials.all(trial => trial.verdict.change is none and trial.verdict.early_end is none)
  }

  claim every session.run returned results { results.untried is none or result is 1 | 2 }
  claim if session.run failed _ { result == 2 and io.write_stdout never called }

  results = session.run(plan) catch e {
    return complain(match e {
      Failure(failure) => warnings.explain(failure)
      session.TooShort(short) => warnings.too_short(plan, short.frames, short.ending)
    })
  }

  for warning in warnings.about(plan.setup, results, link, is_brief) { warn(warning) }
  write_report(report.render(plan, results, is_brief), plan.setup.deadline) catch e {
    return complain("the report was lost: {e}")
  }

  choose_exit_code(plan, results)
}

fn choose_exit_code(plan: Plan, results: Results) -> u8 {
  outcome = if plan.goal is none { results.plain_outcome() } else { results.search_outcome() }
  if results.untried is none or outcome is :failed { outcome.exit_code } else { could_not_test }
}

fn write_report(text: Str, deadline: MonotonicTime) {
  tasks.cancel_when(() => io.write_stdout(text), () => quit_if_stuck(deadline))
}

// The test has to exit within 2 s of its deadline, even if nobody reads its report. Canceling the
// write wouldn't do, since one that has begun gets 2 s more.
fn quit_if_stuck(deadline: MonotonicTime) {
  if tasks.sleep(max(deadline + 1.7s - Clock.monotonic(), 100ms)) is :woke {
    tasks.quit(complain("the report was lost: out of time"))
  }
}

fn warn(message: LogLine) { Log.line("stutter: {message}") }

// Says why the test can't go on, and returns the exit code for that.
fn complain(message: LogLine) -> u8 {
  warn(message)
  could_not_test
}

// Cancels `work` at any signal that would end the program and can be caught, and returns that too.
fn until_fatal_signal(work: fn() -> u8) -> (u8, SignalKind?) {
  requests: List<SignalKind> = [:int, :term, :hup, :quit, :xcpu]
  others = SignalKind.all.filter(signal => {
    signal.can_be_received
      and not requests.has(signal)
      and signal is not :chld | :cont | :tstp | :winch
  })

  // Only the requests to stop have a time limit, and give way to a second Ctrl-C.
  ((exit_code, other), request) = sockets.until_signal(requests, process.grace * 4, () => {
    sockets.receive_signals(others, signals => tasks.race(work, () => signals.next()))
  })

  (exit_code, request else other)
}

fn main() -> u8 {
  began = Clock.monotonic()
  options = cli.read<Options>("stutter") catch e { return cli.report(e) }
  kind: LinkKind = if options.pipe { :pipe } else { :socket }
  link = process.measure(kind) catch process.NoLink {
    return complain("the engine didn't start: its output couldn't be set up")
  }

  plan = make_plan(options, link.bytes, began) catch e { return cli.report(e) }

  // A signal cancels the test, which then resumes the engine and gives it time to exit.
  (exit_code, received) = until_fatal_signal(() => {
    with Engine =
        Process(options.engine.setting(), options.arguments.texts(), link, plan.setup.deadline) {
      run_test(plan, link.kind, options.brief)
    }
  })

  if received is some(signal) { process.end_self_by(signal) }
  exit_code
}
