// Words the results: a table with a row for each run, the details of any trouble, and what each
// search found.
import unicode
import ./audio { Format }
import ./plan { Plan }
import ./results { Answer, Results }
import ./setup { Setup }
import ./trial { Trial }
import ./verdict { Doubt, Fault, Outcome }
import ./warnings

// A slow engine can drop out thousands of times. The table counts them all.
const max_listed_dropouts = 10

// An idle desktop often wakes a program a millisecond or two late.
const notable_holdup = 5ms

pub fn render(plan: Plan, results: Results, is_brief: Bool = false) -> Text {
  answers = answer_lines(plan.setup.format, results.answers)
  if is_brief { return answers }

  var report = heading(plan.setup) + "\n" + overview(plan, results.trials)
  if results.is_slow {
    report.add("\nNo run with pauses can be ok: {warnings.slow_engine}.\n")
  }

  for trial in results.trials {
    // A search causes dropouts on purpose, so only those that an answer rests on are spelled out.
    lists_dropouts = trial.attempt?.value is none
      or results.answers.any(answer => answer.failed?.attempt == trial.attempt)
    lines = details(plan.setup_of(trial.attempt), trial, lists_dropouts)
    if lines.is_empty() { continue }
    report.add("\n{title(plan, trial)}\n")
    for line in lines { report.add("  {line}\n") }
  }

  report + "\n" + answers + conclusion(results)
}

fn heading(setup: Setup) -> Text {
  format = setup.format
  """
    Stream  {format.rate} Hz, {format.channels.with_noun("channel", "channels")}, {format.encoding.name}
    Buffer  {amount(format, setup.capacity())}, checked every {ms(setup.period)} ms
    Link    about {amount(format, setup.link_frames)}, which can flatter refills and bursts

    """
}

fn overview(plan: Plan, trials: [Trial]) -> Text {
  var rows: List<List<Text>> = [
    [
      "pattern",
      "measured ms",
      "dropouts",
      "needed ms",
      "refill ms",
      "received = played + buffered",
      "verdict",
    ],
  ]

  for trial in trials { rows.push(row(plan.setup.format, trial)) }

  var alignments: List<unicode.Align> = [:left, :right, :right, :right, :right, :right, :left]
  if plan.goal is some(goal) {
    alignments.insert(1, :right)
    rows[0].insert(1, goal.target.name)
    for at, trial in trials {
      rows[at + 1].insert(1, if trial.attempt?.value is some(value) { "{value.time}" } else { "-" })
    }
  }

  unicode.format_table(rows, alignments)
}

fn row(format: Format, trial: Trial) -> List<Text> {
  claim (result[6] == "ok") == (trial.verdict.outcome() is :passed)

  // A buffer of the length that's shown holds the needed frames, and one 0.1 ms shorter doesn't.
  claim any tenths_of_ms returned tenths {
    result[3] == "{tenths / 10}.{tenths % 10}"
      and (tenths - 1) * format.rate < trial.needed * 10_000 <= tenths * format.rate
  }

  [
    name(trial),
    measured(trial),
    "{trial.verdict.dropouts.size}",
    ms(format.time_of(trial.needed)),
    refill(trial),
    "{trial.received} = {trial.played} + {trial.buffered}",
    label(trial),
  ]
}

fn name(trial: Trial) -> Text {
  if trial.attempt is some(attempt) { "{attempt.pattern}" } else { "undisturbed" }
}

// Tells a run apart from the others of its pattern.
fn title(plan: Plan, trial: Trial) -> Text {
  attempt = trial.attempt else return name(trial)
  var text = name(trial)
  if attempt.value is some(value) { text.add(", {value}") }
  if plan.repeats > 1 { text.add(", repeat {attempt.repeat + 1}") }
  text
}

// What's said as a run ends.
pub fn progress(plan: Plan, trial: Trial) -> Text { "{title(plan, trial)}: {label(trial)}" }

// The length of a single pause, or a burst's count with its shortest and longest.
fn measured(trial: Trial) -> Text {
  lengths = trial.pauses.map(pause => pause.length())
  shortest = ms(lengths.min() else return "-")
  longest = ms(lengths.max() else return "-")
  range = if shortest == longest { longest } else { "{shortest}-{longest}" }
  if lengths.size == 1 { range } else { "{lengths.size} x {range}" }
}

fn refill(trial: Trial) -> Text {
  if trial.pauses.is_empty() { return "-" }
  if trial.refill is some(time) { ms(time) } else { "not full" }
}

fn label(trial: Trial) -> Text {
  match trial.verdict.outcome() {
    :passed => "ok"
    :unchecked => "UNCHECKED"
    :failed => trial.verdict.faults().map(fault => fault.label).join(", ")
  }
}

fn details(setup: Setup, trial: Trial, lists_dropouts: Bool) -> List<Text> {
  format = setup.format
  var lines = List<Text>()
  if overrun(trial) is some(line) { lines.push(line) }
  if lists_dropouts { lines.append(dropout_details(format, trial)) }
  if holdup(setup, trial) is some(line) { lines.push(line) }
  if trial.verdict.change is some(change) {
    lines.push(
      "Changed data: {frames(change.frames)} unlike the undisturbed run, starting at {place(format, change.first)}."
    )
  }

  if trial.verdict.early_end is some(early_end) {
    end = place(format, trial.frames_read)
    lines.push(match early_end {
      :closed(ending) => "Ended early: the output closed at {end}, with {ending}."
      :crashed(ending) => "Ended early: the engine crashed before the run was over, with {ending}."
      :stopped(quiet_for) => "Ended early: the sound stopped, with the output still open. It got to {end}, and nothing was written for the last {ms(quiet_for)} ms."
    })
  }

  for doubt in trial.verdict.doubts { lines.push("Unchecked: {explain(format, doubt)}.") }
  lines
}

// Every pause runs a little over. This points out one that's over by a tenth and a millisecond.
fn overrun(trial: Trial) -> Text? {
  planned = try trial.attempt?.pauses().length
  longest = try trial.pauses.map(pause => pause.length()).max()
  if longest <= planned + planned / 10 + 1ms { return none }
  "A pause that was planned as {ms(planned)} ms lasted {ms(longest)} ms, and is judged as that."
}

// The listener can't tell its own lateness from the engine's, so it owns up to any that matters.
fn holdup(setup: Setup, trial: Trial) -> Text? {
  held_up = "The test itself was held up for {ms(trial.longest_holdup)} ms"
  shortfall = trial.needed - setup.capacity()
  if 0 < shortfall <= setup.format.frames_in(trial.longest_holdup) {
    return "{held_up}, which may be why the buffer ran dry."
  }

  if trial.longest_holdup < notable_holdup { return none }
  "{held_up}, which may have raised this run's figures."
}

fn dropout_details(format: Format, trial: Trial) -> List<Text> {
  dropouts = trial.verdict.dropouts
  if dropouts.is_empty() { return [] }

  var lines = dropouts.first_items(max_listed_dropouts).map(dropout => {
    "Dropout: {amount(format, dropout.frames)} of silence, {ms(format.time_of(dropout.position))} ms into playback."
  })

  if dropouts.size > max_listed_dropouts {
    silence = amount(format, dropouts.sum(dropout => dropout.frames))
    lines.push("There were {dropouts.size - max_listed_dropouts} more, for {silence} in all.")
  }

  lines.push("This trace needed a buffer of {amount(format, trial.needed)}.")
  lines
}

fn explain(format: Format, doubt: Doubt) -> Text {
  match doubt {
    :not_compared(frame) =>
      "the undisturbed runs differ at {place(format, frame)}, so nothing from there on was compared"
    :differed_before_pause(frame) => "the samples differ from the undisturbed runs' at {place(format, frame)}, which came before any pause, so the engine doesn't repeat itself"
    :pauses_missed(made) => "the run was over after {made.with_noun("pause", "pauses")}"
    :watch_cut_short(missing) => "it had read as much as the undisturbed runs did, with {amount(format, missing)} of the watch to go"
    :out_of_time => "the test ran out of time before the run was over"
    :slower_than_playback => "the engine is slower than playback, so no buffer would last"
    :not_seen_to_stop =>
      "the system didn't confirm that all of the engine was stopped for each whole pause"
    :nothing_new => "no more was read after the last pause than the link may have held before it"
    :carried_by_link(silence) => "the link carried it, as the engine's own writing would have left {amount(format, silence)} of silence"
    :carried_through_stall(shortfall) => "the link carried it through a stall, which outlasted the buffer by {amount(format, shortfall)}"
  }
}

fn answer_lines(format: Format, answers: [Answer]) -> Text {
  answers
    .map(answer => "{answer.pattern}: {finding(format, answer)}, {obstacle(answer)}\n")
    .join("")
}

fn finding(format: Format, answer: Answer) -> Text {
  time = answer.passed?.time else return "no {answer.target.name} found"
  match answer.target {
    :buffer => "smallest buffer {time} ({format.frames_in(time)} frames)"
    :pause => "longest pause {time}"
  }
}

// Why the search went no further.
fn obstacle(answer: Answer) -> Text {
  if not answer.is_finished { return "out of time" }
  failed = answer.failed else return "the end of the range"
  value = failed.attempt?.value else panic("a search's run has a value")
  "{value.time} gave {label(failed)}"
}

fn conclusion(results: Results) -> Text {
  trials = results.trials
  passed = trials.count(trial => trial.verdict.outcome() is :passed)
  var parts: List<Text> = ["{passed} ok"]
  for fault in Fault.all {
    count = trials.count(trial => trial.verdict.has(fault))
    if count > 0 { parts.push("{count} {fault.label}") }
  }

  unchecked = trials.count(trial => trial.verdict.outcome() is :unchecked)
  if unchecked > 0 { parts.push("{unchecked} UNCHECKED") }
  var line = "{trials.size} runs: {parts.join(", ")}"
  if results.untried is some(untried) {
    count = untried.count - results.answers.count(answer => not answer.is_finished)
    if count > 0 {
      line.add("; {count.with_noun("pattern", "patterns")} not tried")
    }

    if untried.reason is :out_of_time { line.add("; out of time") }
  }

  line + "\n"
}

pub fn ms(time: Duration) -> Text {
  tenths = tenths_of_ms(time)
  "{tenths / 10}.{tenths % 10}"
}

// It's rounded up, so that a needed size is never understated.
fn tenths_of_ms(time: Duration) -> Int { time.micros().ceil_div(100) }

fn frames(count: Size) -> Text { count.with_noun("frame", "frames") }

fn amount(format: Format, count: Size) -> Text {
  "{ms(format.time_of(count))} ms ({frames(count)})"
}

fn place(format: Format, frame: Size) -> Text { "frame {frame} ({ms(format.time_of(frame))} ms)" }
