import ./engine { Engine }
import ./pattern { Span }
import ./search { Target }
import ./simulated { results_with }
import ./synth { Habits, synth }

with Engine = synth()

fn report_with(habits: Habits, plan: Plan) -> Text { render(plan, results_with(habits, plan)) }

fn report_on(habits: Habits, patterns: [Str]) -> Text { report_with(habits, synth.plan(patterns)) }

test ms {
  0s      => "0.0"
  1us     => "0.1"
  25ms    => "25.0"
  25001us => "25.1"
}

test "the whole report" {
  expect report_on(Habits {}, ["5ms", "30ms", "3x15ms/1ms"]) == """
    Stream  1000 Hz, 1 channel, s16
    Buffer  20.0 ms (20 frames), checked every 1.0 ms
    Link    about 8.0 ms (8 frames), which can flatter refills and bursts

    pattern      measured ms  dropouts  needed ms  refill ms  received = played + buffered  verdict
    undisturbed            -         0        1.0          -                129 = 109 + 20  ok
    undisturbed            -         0        1.0          -                129 = 109 + 20  ok
    5ms                  5.0         0        5.0        0.0                  85 = 65 + 20  ok
    30ms                30.0         1       30.0        4.0                 100 = 80 + 20  DROPOUT
    3x15ms/1ms      3 x 15.0         1       33.0        6.0                 114 = 94 + 20  DROPOUT

    30ms
      Dropout: 10.0 ms (10 frames) of silence, 30.0 ms into playback.
      This trace needed a buffer of 30.0 ms (30 frames).

    3x15ms/1ms
      Dropout: 13.0 ms (13 frames) of silence, 41.0 ms into playback.
      This trace needed a buffer of 33.0 ms (33 frames).

    5 runs: 3 ok, 2 DROPOUT

    """
}

test "changed data is named apart from a dropout" {
  skips = Habits { on_resume: :skips_a_frame }
  report = report_on(skips, ["5ms"])
  expect report.contains("Changed data: 55 frames unlike the undisturbed run, starting at frame 37")
  expect report.ends_with("3 runs: 2 ok, 1 CHANGED DATA\n") and not report.contains("DROPOUT")
  expect report_on(skips, ["30ms"]).contains("  DROPOUT, CHANGED DATA\n")
}

test "an overrun, a crash and each doubt are explained" {
  expect report_on(Habits { ms_to_stop: 12 }, ["5ms"]).contains("planned as 5.0 ms lasted 12.0 ms")
  expect report_on(Habits { is_seen_to_stop: false }, ["5ms"]).contains("didn't confirm")

  crashed = report_on(Habits { on_resume: :crashes }, ["2x5ms/20ms"])
  expect crashed.contains("Ended early: the output closed at frame 37 (37.0 ms), with exit code 7.")
  expect crashed.contains("over after 1 pause.") and crashed.contains("no more was read")

  expect report_on(Habits { ms_to_stop: 3 }, ["35x1ms/3ms"])
    .contains("with 16.0 ms (16 frames) of the watch to go")

  expect report_on(Habits { bytes_per_ms: 4 }, ["2x12ms/1ms"])
    .contains("the link carried it, as the engine's own writing would have left 4.0 ms (4 frames)")

  noisy = report_on(Habits { noise_from_byte: 50 }, ["5ms"])
  expect noisy.contains("differ at frame 25") and noisy.ends_with("2 ok, 1 UNCHECKED\n")
}

test "the report says that an engine is slow, even if it had no run with pauses" {
  behind = Habits { bytes_per_ms: 2, ms_until_stall: 25, ms_stalled: 3, steady_starts: [] }
  expect report_on(behind, ["5ms"]).contains("Unchecked: the engine is slower than playback")
  Engine.starts = 0
  expect report_on(Habits { ..behind, good_starts: 2 }, ["5ms"]).contains("slower than playback")
}

test "sound that stopped is told apart from an output that closed" {
  report = report_with(Habits { on_resume: :hangs }, Plan { ..synth.plan(["5ms"]), watch: 600ms })
  expect report.contains("the sound stopped, with the output still open. It got to frame 37")
  expect report.contains("for the last 600.0 ms.") and report.contains("  DROPOUT, ENDED EARLY\n")
}

test "a difference that came before any pause is placed, and isn't called changed data" {
  reseeded = report_on(Habits { reseeded_from_byte: 50 }, ["5ms"])
  expect reseeded.contains("at frame 25 (25.0 ms), which came before any pause")
  expect reseeded.ends_with("2 ok, 1 UNCHECKED\n") and not reseeded.contains("Changed data")
}

test "the last line counts the patterns that weren't tried" {
  expect report_on(Habits { good_starts: 3 }, ["30ms", "5ms", "6ms"])
    .ends_with("\n3 runs: 2 ok, 1 DROPOUT; 2 patterns not tried\n")
}

test "each repeat has its own row, and its own details" {
  report = report_with(Habits {}, Plan { ..synth.plan(["30ms"]), repeats: 2 })
  expect report.count("  DROPOUT\n") == 2 and report.ends_with("4 runs: 2 ok, 2 DROPOUT\n")
  expect report.contains(
    "\n30ms, repeat 1\n  Dropout: 10.0 ms (10 frames) of silence, 30.0 ms into"
  )
  expect report.contains(
    "\n30ms, repeat 2\n  Dropout: 10.0 ms (10 frames) of silence, 37.0 ms into"
  )
}

test "a long list of dropouts is cut short, and still adds up" {
  report = report_on(Habits {}, ["12x25ms/10ms"])
  expect report.count("Dropout:") == 10
  expect report.contains("There were 2 more, for 60.0 ms (60 frames) in all.")
}

test "the test owns up to its own lateness" {
  expect report_on(Habits { ms_overslept: 30 }, ["15ms"])
    .contains("held up for 30.0 ms, which may be why the buffer ran dry")
  expect report_on(Habits { ms_overslept: 6 }, ["15ms"])
    .contains("held up for 6.0 ms, which may have raised")
  expect not report_on(Habits { ms_overslept: 2 }, ["40ms"]).contains("held up")
}

// When these events were, in milliseconds since the 40th byte filled the buffer.
fn times_of(wanted: synth.Event) -> List<Int> {
  (began, _) = Engine.diary.filter(((_, event)) => event is :byte_taken)[39]
  Engine.diary.filter_map(((time, event)) => if event == wanted {
    (time - began).ms()
  } else {
    none
  })
}

// How many frames reach the buffer of 20 in each millisecond, by the engine's diary. What's taken
// from a frozen engine waits for the resume, and no more than the link's 8 frames can wait.
fn arrivals() -> List<Int> {
  (began, _) = Engine.diary.filter(((_, event)) => event is :byte_taken)[39]
  end = times_of(:stopped)[0]
  var waited = List.filled(end + 1, 0), written = List.filled(end + 1, 0), bytes = 0
  for (time, event) in Engine.diary {
    if event is not :byte_taken | :byte_taken_frozen { continue }
    bytes += 1
    if bytes <= 40 or bytes % 2 == 1 { continue }
    at = (time - began).ms()
    if event is :byte_taken {
      written[at] += 1
    } else {
      waited[times_of(:resumed).first_where(resume => resume >= at) else end] += 1
    }
  }

  var arrived = List.filled(end + 1, 0), level = 20, in_link = 0
  for at in 1..=end {
    level = max(level - 1, 0)
    if is_frozen_at(at) { continue }
    in_link = min(in_link + waited[at], 8) + written[at]
    arrived[at] = min(in_link, 20 - level)
    level += arrived[at]
    in_link = min(in_link - arrived[at], 8)
  }

  arrived
}

fn is_frozen_at(time: Int) -> Bool {
  times_of(:frozen).count(at => at < time) > times_of(:resumed).count(at => at <= time)
}

data Heard { silent: Int, levels: List<Int> }

// Plays those arrivals through a buffer of this size, a millisecond at a time.
fn replay(size: Int) -> Heard {
  var heard = Heard { silent: 0, levels: [size] }, level = size
  for arrived in arrivals()[1..] {
    if level == 0 { heard.silent += 1 } else { level -= 1 }
    level = min(level + arrived, size)
    heard.levels.push(level)
  }

  heard
}

type Speed = Int where 1 <= it <= 9
type Few = Int where 1 <= it <= 3
type Short = Int where 1 <= it <= 30
type Delay = Int where 0 <= it <= 25

test "a row's figures are what the engine itself saw happen" (
  bytes_per_ms: Speed,
  ms_to_stop: Delay,
  count: Few,
  length: Short,
  gap: Short,
) {
  report = report_on(Habits { bytes_per_ms, ms_to_stop }, ["{count}x{length}ms/{gap}ms"])
  [_, measured, _, needed, refill, frames, verdict] = report.lines()[7]
      .split_text("  ")
      .map(cell => copy cell.trim())
      .filter(cell => cell != "")
    else panic("a row has seven cells")

  resumes = times_of(:resumed)
  lasted = resumes[0] - times_of(:frozen)[0]
  expect measured == if resumes.size == 1 { "{lasted}.0" } else { "{resumes.size} x {lasted}.0" }

  size = needed.trim_suffix(".0").to_int() else panic("a frame is a whole millisecond")
  expect replay(size).silent == 0 and replay(size - 1).silent > 0

  heard = replay(20)
  received = 20 + arrivals().sum()
  played = heard.levels.size - 1 - heard.silent
  expect frames == "{received} = {played} + {heard.levels[heard.levels.size - 1]}"
  expect (verdict == "DROPOUT") == (heard.silent > 0)

  time_to_refill = heard.levels[resumes[resumes.size - 1]..].find_where(level => level >= 19)
  expect refill == if time_to_refill is some(time) { "{time}.0" } else { "not full" }
}

test "the whole report on two searches" {
  plan = synth.search(:buffer, 5ms, ["2x12ms/15ms", "30ms"])
  expect report_with(Habits {}, plan) == """
    Stream  1000 Hz, 1 channel, s16
    Buffer  20.0 ms (20 frames), checked every 1.0 ms
    Link    about 8.0 ms (8 frames), which can flatter refills and bursts

    pattern      buffer  measured ms  dropouts  needed ms  refill ms  received = played + buffered  verdict
    undisturbed       -            -         0        1.0          -                127 = 107 + 20  ok
    undisturbed       -            -         0        1.0          -                127 = 107 + 20  ok
    2x12ms/15ms    20ms     2 x 12.0         0       12.0        1.0                 119 = 99 + 20  ok
    2x12ms/15ms    20ms     2 x 12.0         0       12.0        1.0                126 = 106 + 20  ok
    2x12ms/15ms    10ms     2 x 12.0         2       14.0        1.0                 105 = 95 + 10  DROPOUT
    2x12ms/15ms    15ms     2 x 12.0         0       12.0        1.0                 114 = 99 + 15  ok
    2x12ms/15ms    15ms     2 x 12.0         0       12.0        1.0                121 = 106 + 15  ok
    30ms           20ms         30.0         1       30.0        4.0                 100 = 80 + 20  DROPOUT

    2x12ms/15ms, buffer 10ms, repeat 1
      Dropout: 2.0 ms (2 frames) of silence, 20.0 ms into playback.
      Dropout: 2.0 ms (2 frames) of silence, 47.0 ms into playback.
      This trace needed a buffer of 14.0 ms (14 frames).

    30ms, buffer 20ms, repeat 1
      Dropout: 10.0 ms (10 frames) of silence, 30.0 ms into playback.
      This trace needed a buffer of 30.0 ms (30 frames).

    2x12ms/15ms: smallest buffer 15ms (15 frames), 10ms gave DROPOUT
    30ms: no buffer found, 20ms gave DROPOUT
    8 runs: 6 ok, 2 DROPOUT

    """
}

test "a brief report has only the answers" {
  plan = synth.search(:buffer, 5ms, ["2x12ms/15ms", "30ms"])
  expect render(plan, results_with(Habits {}, plan), is_brief: true) == """
    2x12ms/15ms: smallest buffer 15ms (15 frames), 10ms gave DROPOUT
    30ms: no buffer found, 20ms gave DROPOUT

    """
}

// The lines between the details and the last line.
fn answers_of(report: Str) -> List<Text> {
  lines = report.lines()
  blank = lines.find_last_where(line => line == "") else panic("the report has several parts")
  lines[blank + 1..lines.size - 1].map(line => copy line)
}

fn answer_for(habits: Habits, target: Target, step: Span, pattern: Str) -> Text {
  answers_of(report_with(habits, synth.search(target, step, [pattern]))).join("\n")
}

test "an answer gives the failed run's verdict as the table does, or the end of the range" {
  expect answer_for(Habits {}, :pause, 8ms, "1.5s") == "1.5s: longest pause 16ms, 24ms gave DROPOUT"
  expect answer_for(Habits {}, :pause, 8ms, "20ms")
    == "20ms: longest pause 16ms, the end of the range"
  expect answer_for(Habits {}, :buffer, 7500us, "2ms")
    == "2ms: smallest buffer 7.5ms (7 frames), the end of the range"
  expect answer_for(Habits { stays_frozen: false }, :pause, 1ms, "20ms")
    == "20ms: no pause found, 1ms gave UNCHECKED"
  expect answer_for(Habits { on_resume: :skips_a_frame }, :buffer, 1ms, "30ms")
    == "30ms: no buffer found, 20ms gave DROPOUT, CHANGED DATA"
}

test "changed data and a crash are explained, at a value that no answer cites" {
  (on_resume, explanation) =
    each((synth.Reaction.skips_a_frame, "Changed data: "), (:crashes, "Ended early: "))

  once = Habits { on_resume, calm_starts: [3, 4, 6, 7, 8] }
  report = report_with(once, synth.search(:pause, 12ms, ["48ms"]))
  expect report.contains("\n48ms, pause 36ms, repeat 1\n  {explanation}")
  expect answers_of(report) == ["48ms: longest pause 12ms, 24ms gave DROPOUT"]
  expect report.count("Dropout:") == 1
}

test "a pattern that's given twice has the dropouts of each cited run, and no others" {
  report = report_with(Habits {}, synth.search(:pause, 12ms, ["48ms", "48ms"]))
  expect report.count("  DROPOUT\n") == 4 and report.count("Dropout:") == 2
}

test "an undisturbed run's dropouts are spelled out in a search too" {
  expect report_with(Habits { bytes_per_ms: 1 }, synth.search(:pause, 1ms, ["1ms"]))
      .count("\nundisturbed\n  Dropout:")
    == 2
}

test "a run is explained by the pause and the buffer that it tried" {
  expect report_with(Habits { ms_to_stop: 12 }, synth.search(:pause, 5ms, ["15ms"]))
    .contains("planned as 5.0 ms lasted 12.0 ms")
  expect report_with(Habits { ms_overslept: 9 }, synth.search(:buffer, 10ms, ["9ms"]))
    .contains("held up for 9.0 ms, which may be why the buffer ran dry")
}

test "an unfinished search has no answer line, and counts as not tried" {
  report = report_with(Habits { good_starts: 5 }, synth.search(:buffer, 10ms, ["30ms", "5ms"]))
  expect report.ends_with(
    "\n\n30ms: no buffer found, 20ms gave DROPOUT\n5 runs: 4 ok, 1 DROPOUT; 1 pattern not tried\n"
  )
}

test "each run of a search is logged, and no other is" {
  _ = report_with(Habits {}, Plan { ..synth.plan(["5ms"]), repeats: 2 })
  _ = report_with(Habits {}, synth.search(:buffer, 10ms, ["15ms"]))
  expect Log.line.calls.map(call => "{call.args.s}") == [
    "stutter: 15ms, buffer 20ms, repeat 1: ok",
    "stutter: 15ms, buffer 20ms, repeat 2: ok",
    "stutter: 15ms, buffer 10ms, repeat 1: DROPOUT",
  ]
}

test "a run that's cut short is explained, and the last line says that time ran out" {
  report = report_with(Habits {}, synth.limited(synth.plan(["30ms", "5ms", "6ms"]), 340ms))
  expect report.ends_with("""

    5ms
      Unchecked: the test ran out of time before the run was over.

    4 runs: 2 ok, 1 DROPOUT, 1 UNCHECKED; 2 patterns not tried; out of time

    """)
}

test "a search that's stopped gives the best value that it has, and those before it keep theirs" {
  first = "5ms: longest pause 4ms, the end of the range\n"
  best = "40ms: longest pause 4ms, out of time\n"
  (limit, ending) = each(
    (460ms, "{first}6 runs: 5 ok, 1 UNCHECKED; 2 patterns not tried; out of time\n"),
    (
      640ms,
      "{first}{best}8 runs: 6 ok, 1 DROPOUT, 1 UNCHECKED; 1 pattern not tried; out of time\n",
    ),
  )

  plan = synth.search(:pause, 4ms, ["5ms", "40ms", "6ms"])
  report = report_with(Habits {}, synth.limited(plan, limit))
  expect report.ends_with("\n\n{ending}") and not report.contains("Dropout:")
}

test "a pattern with a stopped search's answer isn't counted as not tried" {
  plan = synth.limited(synth.search(:buffer, 5ms, ["2ms"]), 340ms)
  expect report_with(Habits {}, plan).ends_with(
    "\n\n2ms: smallest buffer 20ms (20 frames), out of time\n5 runs: 4 ok, 1 UNCHECKED; out of time\n"
  )
}
