// Which runs are made, and what a search answers. How each run is judged is in verdict.tests.
import tasks
import ./engine { Engine }
import ./search { Target }
import ./simulated { Few, Short, results_of, results_with, results_within }
import ./synth { Habits, synth }
import ./verdict { Fault }

with Engine = synth()

// Patterns and repeats

test "each pattern gets a fresh engine, after two undisturbed runs" {
  trials = results_of(Habits {}, ["5ms", "30ms", "2x9ms/9ms"]).trials
  expect Engine.starts == 5 and not Engine.is_running
  expect trials.map(each => each.needed) == [1, 1, 5, 30, 9]
  expect trials.map(each => each.verdict.outcome()) == [:passed, :passed, :passed, :failed, :passed]
}

test "a pattern's repeats come in a row, each 7 ms later, whatever their verdicts" {
  trials = results_with(Habits {}, Plan { ..synth.plan(["30ms", "5ms"]), repeats: 3 }).trials[2..]
  expect Engine.starts == 8
  expect trials.map(each => each.pauses[0].start.ms()) == [10, 17, 24, 10, 17, 24]
  expect trials.map(each => each.needed) == [30, 30, 30, 5, 5, 5]
}

test "the undisturbed runs are long enough for the last of 100 repeats" {
  trials = results_with(Habits {}, Plan { ..synth.plan(["5ms"]), repeats: 100 }).trials
  expect trials.size == 102 and trials.all(each => each.verdict.outcome() is :passed)
}

test "an engine has to play for as long as the longest run" {
  expect results_of(Habits { total_bytes: 170 }, ["5ms"]).plain_outcome() == :passed
  expect results_of(Habits { total_bytes: 168 }, ["5ms"]) fails TooShort {
    frames: 84,
    ending: :exited(0),
  }
}

// Runs that can't begin

test "no pattern is tried after one whose run can't begin" {
  bad_start = each(synth.BadStart.all)
  good_starts = each(2..5)
  Results { trials, untried, .. } =
    results_of(Habits { good_starts, bad_start }, ["1ms", "2ms", "3ms"])
  expect trials.size == good_starts and Engine.starts == good_starts + 1 and not Engine.is_running
  expect untried?.count == 5 - good_starts and untried?.first.length == (good_starts - 1) * 1ms
}

test "a pattern counts as not tried if one of its repeats can't begin" {
  Results { trials, untried, .. } = results_with(
    Habits { good_starts: 5 },
    Plan { ..synth.plan(["1ms", "2ms", "3ms"]), repeats: 2 },
  )
  expect trials.size == 5 and untried?.count == 2 and untried?.first.length == 2ms
}

test "there are no results if an undisturbed run can't begin" {
  expect results_of(Habits { good_starts: each(0, 1) }, ["5ms"]) fails :not_started(_)
}

test "there are no results if a run with pauses is interrupted as it begins" {
  mute = Habits { good_starts: 2, bad_start: :stays_silent }
  expect tasks.limit_waits(170ms, () => results_of(mute, ["5ms"])) fails :interrupted
  expect Engine.starts == 3
}

// Searches

fn time_tried(made: Trial) -> Duration? { made.attempt?.value?.time }

// The values of the runs with pauses, in milliseconds.
fn tried(found: Results) -> List<Int> { found.trials.filter_map(each => time_tried(each)?.ms()) }

// What passed, and what failed.
fn times(answer: Answer) -> (Duration?, Duration?) {
  (answer.passed?.time, answer.failed?.attempt?.value?.time)
}

test "each pattern has its own search for the smallest buffer" {
  found = results_with(Habits {}, synth.search(:buffer, 2ms, ["9ms", "30ms"]))
  expect tried(found) == [20, 20, 10, 10, 4, 6, 8, 20] and Engine.starts == 10
  expect found.answers.map(answer => times(answer)) == [(10ms, 8ms), (none, 20ms)]
  expect found.trials[2..].map(each => each.pauses[0].start.ms())
    == [10, 17, 10, 17, 10, 10, 10, 10]
}

test "a search for the longest pause keeps the pattern's count and gap" {
  found = results_with(Habits {}, synth.search(:pause, 6ms, ["2x35ms/15ms", "13ms"]))
  expect found.answers.map(answer => times(answer)) == [(18ms, 24ms), (12ms, none)]
  expect found.trials[2].pauses.map(pause => (pause.start, pause.end))
    == [(10ms, 16ms), (31ms, 37ms)]
}

test "a buffer that the period forbids isn't tried" {
  found = results_with(Habits {}, synth.search(:buffer, 500us, ["1ms"]))
  expect times(found.answers[0]) == (2ms, none)
}

test "the default watch follows the buffer that's tried, and one that's given doesn't" {
  plan = synth.search(:buffer, 10ms, ["5ms"])
  expect results_with(Habits {}, plan).trials[2..].map(each => each.played) == [65, 72, 65, 72]
  expect results_with(Habits {}, Plan { ..plan, watch: none }).trials.map(each => each.played)
    == [1050, 1050, 1043, 1050, 1033, 1040]
}

test "a value fails if only its last repeat does" {
  once = Habits { on_resume: :skips_a_frame, calm_starts: [3, 4, 5, 7, 8] }
  found = results_with(once, synth.search(:buffer, 5ms, ["2ms"]))
  expect tried(found) == [20, 20, 10, 10, 15, 15] and times(found.answers[0]) == (15ms, 10ms)
  expect found.answers[0].failed == found.trials[5]
    and found.trials[5].verdict.faults() == [:changed_data]
}

test "a search that a run can't begin in has no answer, and keeps its runs" {
  mute = Habits { good_starts: 5, bad_start: :stays_silent }
  found = results_with(mute, synth.search(:buffer, 10ms, ["30ms", "5ms", "6ms"]))
  expect tried(found) == [20, 20, 20] and found.answers.size == 1
  expect found.untried?.count == 2 and found.untried?.reason == :too_slow_to_start(60ms)
}

type Start = Int where 3 <= it <= 20

test "however the runs go, an answer is a step from what failed, and all up to it was ok" (
  target: Target,
  step: Few,
  repeats: Few,
  on_resume: synth.Reaction,
  bad_starts: List<Start>,
  length: Short,
) {
  calm_starts =
    List.filled_by(40, start => Size(start)).filter(start => bad_starts.all(bad => bad != start))
  plan = Plan { ..synth.search(target, step * 1ms, ["{length + 10}ms"]), repeats }
  found = results_with(Habits { on_resume, calm_starts }, plan)
  runs = found.trials[2..]
  (passed, failed) = times(found.answers[0])
  (easiest, hardest, stride) = match target {
    :buffer => (20 / step * step * 1ms, max(step, 2) * 1ms, -step * 1ms)
    :pause => (step * 1ms, (length + 10) / step * step * 1ms, step * 1ms)
  }

  expect found.answers[0].failed?.verdict.outcome() != :passed
  best = passed else {
    expect failed == easiest
    return
  }

  expect failed == if best == hardest { none } else { best + stride }
  expect runs.count(each => time_tried(each) == best) == repeats
  for each in runs {
    time = time_tried(each) else panic("a search's run has a value")
    if (best - time) / stride >= 0 { expect each.verdict.outcome() == :passed }
  }
}

// --limit

test "there are no results if the undisturbed runs weren't finished in time" {
  (found, _) = results_within(each(0ms, 3ms, 40ms, 75ms, 120ms), Habits {}, synth.plan(["5ms"]))
  expect found is none and Engine.starts <= 2
}

test "a test that runs out of time while an engine starts keeps the runs before it" {
  mute = Habits { good_starts: 3, bad_start: :stays_silent }
  (found, _) = results_within(300ms, mute, synth.plan(["30ms", "5ms", "6ms"]))
  expect found?.trials.map(each => each.verdict.faults()) == [[], [], [:dropout]]
  expect found?.untried?.count == 2 and found?.untried?.reason == :out_of_time
}

test "a run that can't begin before the limit isn't out of time" {
  mute = Habits { good_starts: 2, bad_start: :stays_silent }
  (found, _) = results_within(1s, mute, synth.plan(["5ms"]))
  expect found?.untried?.reason == :too_slow_to_start(70ms)
}

test "a run that's cut short keeps the faults that it had, and is otherwise unchecked" {
  (on_resume, faults) = each(
    (synth.Reaction.carries_on, List<Fault>()),
    (:skips_a_frame, [:changed_data]),
    (:hangs, [:dropout]),
  )

  plan = Plan { ..synth.plan(["5ms"]), watch: 200ms }
  (some(found), _) = results_within(550ms, Habits { on_resume }, plan) else panic("it got that far")
  cut = found.trials[2]
  expect cut.verdict.faults() == faults
    and cut.verdict.is_cut_short()
    and cut.verdict.outcome() != :passed
  expect found.untried?.reason == :out_of_time
}

type Percent = Int where 0 <= it <= 120

test "a limit only cuts off the end of a test, and changes nothing if the test is done by then" (
  target: Target?,
  on_resume: synth.Reaction,
  length: Short,
  share: Percent,
) {
  patterns: List<Text> = ["{length + 15}ms", "2x8ms/{length}ms"]
  searching = synth.search(target else :pause, 8ms, [patterns[0], patterns[1]])
  plan = if target is none { Plan { ..searching, goal: none } } else { searching }
  (some(whole), needed) = results_within(1h, Habits { on_resume }, plan) else panic("it has time")
  limit = (needed * share / 100).ms() * 1ms
  (stopped, taken) = results_within(limit, Habits { on_resume }, plan)
  expect taken == min(limit, needed)
  if limit > needed {
    expect stopped == whole
    return
  }

  found = stopped else return
  expect found.untried?.reason == :out_of_time
  for at, each in found.trials {
    if each == whole.trials[at] { continue }
    expect at == found.trials.size - 1 and each.attempt == whole.trials[at].attempt
    expect each.verdict.is_cut_short() and each.verdict.outcome() != :passed
  }
}

test "wherever a search is stopped, its answer is the hardest value that passed all its repeats" {
  // The values are 20, 10, 4, 6 and 8 ms, and only the first two pass.
  plan = synth.search(:buffer, 2ms, ["9ms"])
  (some(found), _) = results_within(each(20..120) * 7ms, Habits {}, plan) else return
  passes = found.trials[2..].count(trial => trial.verdict.outcome() is :passed)
  if found.untried is none {
    expect found.answers.map(answer => (times(answer), answer.is_finished)) == [((10ms, 8ms), true)]
  } else if passes < 2 {
    expect found.answers.is_empty()
  } else {
    best = if passes < 4 { 20ms } else { 10ms }
    expect found.answers.map(answer => (times(answer), answer.is_finished))
      == [((best, none), false)]
  }
}
