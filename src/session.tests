import tasks
import ./engine { Engine }
import ./search { Target }
import ./setup { Setup }
import ./synth { Habits, synth }
import ./verdict { Fault, Outcome }

with Engine = synth()

fn results_with(habits: Habits, plan: Plan) -> Results {
  Engine.prepare(habits)
  run(plan)
}

fn results_of(habits: Habits, patterns: [Str]) -> Results {
  results_with(habits, synth.plan(patterns))
}

fn trial_of(habits: Habits, pattern: Str) -> Trial {
  require synth.plan([pattern]).longest_run() <= 24h  // The program refuses a longer one.

  results_of(habits, [pattern]).trials[2]
}

fn outcome(habits: Habits, patterns: [Str]) -> Outcome {
  verdict.overall(results_of(habits, patterns).trials.map(each => each.verdict))
}

test "each pattern gets a fresh engine, after two undisturbed runs" {
  trials = results_of(Habits {}, ["5ms", "30ms", "2x9ms/9ms"]).trials
  expect Engine.starts == 5 and not Engine.is_running
  expect trials.map(each => each.needed) == [1, 1, 5, 30, 9]
  expect trials.map(each => each.verdict.outcome()) == [:passed, :passed, :passed, :failed, :passed]
}

test "a pattern's repeats come in a row, each 7 ms later, whatever their verdicts" {
  trials = results_with(Habits {}, Plan { ..synth.plan(["30ms", "5ms"]), repeats: 3 }).trials[2..]
  expect Engine.starts == 8
  expect trials.map(each => each.pauses[0].start.ms()) == [10, 17, 24, 10, 17, 24]
  expect trials.map(each => each.needed) == [30, 30, 30, 5, 5, 5]
}

test "the undisturbed runs are long enough for the last of 100 repeats" {
  trials = results_with(Habits {}, Plan { ..synth.plan(["5ms"]), repeats: 100 }).trials
  expect trials.size == 102 and trials.all(each => each.verdict.outcome() is :passed)
}

test "a pattern counts as not tried if one of its repeats can't begin" {
  Results { trials, untried, .. } = results_with(
    Habits { good_starts: 5 },
    Plan { ..synth.plan(["1ms", "2ms", "3ms"]), repeats: 2 },
  )
  expect trials.size == 5 and untried?.count == 2 and untried?.first.length == 2ms
}

test "a dropout and changed data are different faults" {
  skips = Habits { on_resume: :skips_a_frame }
  expect trial_of(Habits {}, "5ms").verdict.faults() == []
  expect trial_of(Habits {}, "30ms").verdict.faults() == [:dropout]
  expect trial_of(skips, "5ms").verdict.faults() == [:changed_data]
  expect trial_of(skips, "30ms").verdict.faults() == [:dropout, :changed_data]
}

test "the verdict goes by the measured pause, and not by the planned one" {
  overrun = trial_of(Habits { ms_to_stop: 30 }, "5ms")
  expect overrun.verdict.faults() == [:dropout] and overrun.needed == 30
  expect overrun.pauses.map(pause => pause.length()) == [30ms]
}

test "a slower engine takes longer to refill, and one with no time to spare never does" {
  // One frame is left, and 7 wait in the link. The 11 that make it 19 come as the engine gains.
  expect trial_of(Habits { bytes_per_ms: 6 }, "19ms").refill == 6ms
  expect trial_of(Habits { bytes_per_ms: 4 }, "19ms").refill == 11ms
  expect trial_of(Habits { bytes_per_ms: 2 }, "19ms").refill is none
}

test "an engine that crashes when it's resumed has ended early" {
  crashed = trial_of(Habits { on_resume: :crashes }, "3x5ms/20ms")
  expect crashed.verdict.faults() == [:ended_early]
    and crashed.verdict.early_end == :closed(:exited(7))
  expect crashed.verdict.doubts == [:pauses_missed(1), :nothing_new]
}

test "a crash is reported though the run is over before its output is" {
  plan = Plan { ..synth.plan(["1ms"]), watch: 1ms }
  crashed = results_with(Habits { on_resume: :crashes, is_seen_to_stop: false }, plan).trials[2]
  expect crashed.verdict.faults() == [:ended_early]
    and crashed.verdict.early_end == :crashed(:exited(7))
}

test "a crash is still reported if the engine then won't start again" {
  locking = Habits { on_resume: :crashes, good_starts: 3, bad_start: :exits_at_once }
  trials = results_of(locking, ["5ms", "6ms"]).trials
  expect trials.map(each => each.verdict.faults()) == [[], [], [:ended_early]]
}

test "no pattern is tried after one whose run can't begin" {
  bad_start = each(synth.BadStart.all)
  good_starts = each(2..5)
  Results { trials, untried, .. } =
    results_of(Habits { good_starts, bad_start }, ["1ms", "2ms", "3ms"])
  expect trials.size == good_starts and Engine.starts == good_starts + 1 and not Engine.is_running
  expect untried?.count == 5 - good_starts and untried?.first.length == (good_starts - 1) * 1ms
}

test "there are no results if an undisturbed run can't begin" {
  expect results_of(Habits { good_starts: each(0, 1) }, ["5ms"]) fails :not_started(_)
}

test "there are no results if a run with pauses is interrupted as it begins" {
  mute = Habits { good_starts: 2, bad_start: :stays_silent }
  expect tasks.limit_waits(170ms, () => results_of(mute, ["5ms"])) fails :interrupted
  expect Engine.starts == 3
}

test "an engine that hangs when it's resumed doesn't pass, even if the buffer outlasts the run" {
  hangs = Habits { on_resume: :hangs }
  expect trial_of(hangs, "5ms").verdict.faults() == [:dropout]
  brief = run(Plan { ..synth.plan(["5ms"]), watch: 10ms }).trials[2]
  expect brief.verdict.faults() == [] and brief.verdict.doubts == [:nothing_new]
}

test "an engine that never repeats its sound isn't blamed for changed data, and doesn't pass" {
  noisy = Habits { noise_from_byte: 50 }
  expect trial_of(noisy, "5ms").verdict.doubts == [:not_compared(25)]
  expect outcome(noisy, ["5ms"]) == :unchecked
  expect outcome(noisy, ["5ms", "30ms"]) == :failed
}

test "a difference that came before any pause isn't changed data, and doesn't pass" {
  reseeded = Habits { reseeded_from_byte: 0 }
  expect trial_of(reseeded, "5ms").verdict.outcome() == :unchecked
  expect trial_of(reseeded, "30ms").verdict.faults() == [:dropout]
}

test "the first frame that differs is changed data just if it was written after the first pause" {
  // The buffer holds 20 frames, 10 more have come in by the end of the lead, and 7 wait in the
  // link.
  frame = each(0..60)
  judged = trial_of(Habits { reseeded_from_byte: 2 * frame }, "2x5ms/10ms").verdict
  expect judged.change?.first == if frame >= 37 { frame } else { none }
  expect judged.outcome() == if frame >= 37 { :failed } else { :unchecked }
  expect judged.doubts == if frame >= 37 { [] } else { [:differed_before_pause(frame)] }
}

test "a pause that the system didn't confirm doesn't pass" {
  expect outcome(Habits {}, ["5ms"]) == :passed
  expect outcome(Habits { is_seen_to_stop: false }, ["5ms"]) == :unchecked
  expect outcome(Habits { stays_frozen: false }, ["5ms"]) == :unchecked
}

test "an engine that's too slow drops out undisturbed" {
  expect results_of(Habits { bytes_per_ms: 1 }, ["1ms"]).trials[0].verdict.faults() == [:dropout]
}

test "an engine has to play for as long as the longest run" {
  expect outcome(Habits { total_bytes: 170 }, ["5ms"]) == :passed
  expect results_of(Habits { total_bytes: 168 }, ["5ms"]) fails TooShort {
    frames: 84,
    ending: :exited(0),
  }
}

test "a long burst is made in full, though each pause runs a little over" {
  burst = trial_of(Habits { ms_to_stop: 2 }, "200x1ms/3ms")
  expect burst.pauses.size == 200 and burst.verdict.outcome() == :passed
}

test "a burst that runs so far over that the reference is used up doesn't pass" {
  burst = trial_of(Habits { ms_to_stop: 4 }, "200x1ms/3ms")
  expect burst.verdict.faults() == [] and burst.verdict.doubts.first() is some(:pauses_missed(_))
}

test "a burst that runs so far over that part of the watch is lost doesn't pass" {
  burst = trial_of(Habits { ms_to_stop: 3 }, "35x1ms/3ms")
  expect burst.pauses.size == 35 and burst.verdict.outcome() == :unchecked
}

test "a burst isn't ok just because the link was full when it began" {
  // In these 25 ms the engine only has time to make 2 frames, and the buffer holds 20.
  expect trial_of(Habits { bytes_per_ms: 4 }, "2x12ms/1ms").verdict.outcome() == :unchecked
}

test "the link doesn't cover for an engine that's slow to get going" {
  expect trial_of(Habits { ms_to_wake: 12 }, "10ms").verdict.outcome() == :unchecked
}

test "the link doesn't count against an engine that refills the buffer by itself" {
  expect trial_of(Habits {}, "4x15ms/10ms").verdict.outcome() == :passed
}

test "a block that came just before a freeze is the engine's own, if the buffer had room for it" {
  // This engine never catches up, so the buffer only lasts if it gets those blocks.
  expect trial_of(Habits { bytes_per_ms: 2 }, "10x2ms/2ms").verdict.outcome() != :passed
  caught = Habits { bytes_per_ms: 2, is_caught_writing: true }
  expect trial_of(caught, "10x2ms/2ms").verdict.outcome() == :passed
}

// Tries one pattern over a link of any size, and watches for longer than that and the buffer.
fn trial_over(link_frames: Size, habits: Habits, pattern: Str) -> Trial {
  setup = Setup { ..synth.setup, link_frames }
  plan = Plan { ..synth.plan([pattern]), setup, lead: 70ms, watch: 40ms + link_frames * 1ms }
  results_with(Habits { ..habits, link_bytes: 2 * link_frames }, plan).trials[2]
}

type Few = Int where 1 <= it <= 4
type Short = Int where 1 <= it <= 15
type Some = Int where 0 <= it <= 12
type LinkFrames = Int where 12 <= it <= 60

test "a pattern is ok just if the engine's own writing would see the buffer through it" (
  link_frames: LinkFrames,
  frames_per_ms: Few,
  ready_frames: Some,
  ms_to_wake: Some,
  count: Few,
  length: Short,
  gap: Short,
) {
  // This engine has no link, and what doesn't fit in the buffer is lost at each pause or stall.
  var level = 20, lowest = 20
  for pause in 1..=count {
    running = if pause < count { gap } else { 40 }
    asleep = min(ms_to_wake, running)
    frozen_level = min(level, 20) - length
    waking_level = min(frozen_level + ready_frames, 20) - asleep
    lowest = min(lowest, min(frozen_level, waking_level))
    level = waking_level + (running - asleep) * (frames_per_ms - 1)
  }

  habits = Habits { bytes_per_ms: 2 * frames_per_ms, ready_bytes: 2 * ready_frames, ms_to_wake }
  outcome = trial_over(link_frames, habits, "{count}x{length}ms/{gap}ms").verdict.outcome()

  // A period is one frame, and that much doubt may go against the engine.
  if lowest < 0 { expect outcome != :passed }
  if lowest >= 1 { expect outcome == :passed }
}

test "what a ready block leaves in the link doesn't cover the stall that follows it" {
  judged = trial_over(60, Habits { ready_bytes: 100, ms_to_wake: 25 }, "1ms").verdict
  expect judged.doubts == [:carried_through_stall(5)]
}

type AnyTime = Int where 6 <= it <= 110
type Stall = Int where 0 <= it <= 40

test "whenever a stall comes, a run is ok just if the buffer would outlast it with no link" (
  link_frames: LinkFrames,
  ms_until_stall: AnyTime,
  ms_stalled: Stall,
  length: Short,
) {
  // This engine has no link. It fills the buffer in its first 3 ms, and is frozen 70 ms later.
  var level = 20, lowest = 20
  for ms in 3..73 + length + 40 + link_frames {
    level -= 1
    lowest = min(lowest, level)
    is_idle = 0 <= ms - ms_until_stall < ms_stalled or 0 <= ms - 73 < length
    if not is_idle { level = min(level + 8, 20) }
  }

  habits = Habits { bytes_per_ms: 16, ms_until_stall, ms_stalled }
  outcome = trial_over(link_frames, habits, "{length}ms").verdict.outcome()

  // Each end of a stall is only seen to within a period.
  if lowest < -2 { expect outcome != :passed }
  if lowest >= 1 { expect outcome == :passed }
}

test "an undisturbed run isn't judged for a stall that the link covered" {
  stalls = Habits { ms_until_stall: 30, ms_stalled: 25, steady_starts: [] }
  expect results_of(stalls, ["1ms"]).trials.map(each => each.verdict.outcome())
    == [:passed, :passed, :unchecked]
}

type Many = Int where 1 <= it <= 12

test "however long a burst is, a fault at its last pause is found behind the link" (
  link_frames: LinkFrames,
  count: Many,
  gap: Short,
) {
  (on_resume, fault) = each(
    (synth.Reaction.skips_a_frame, Fault.changed_data),
    (:hangs, :dropout),
    (:crashes, :ended_early),
  )

  habits = Habits { bytes_per_ms: 2 * link_frames, on_resume, calm_resumes: count - 1 }
  expect trial_over(link_frames, habits, "{count}x2ms/{gap}ms").verdict.faults() == [fault]
}

fn time_tried(made: Trial) -> Duration? { made.attempt?.value?.time }

// The values of the runs with pauses, in milliseconds.
fn tried(found: Results) -> List<Int> { found.trials.filter_map(each => time_tried(each)?.ms()) }

// What passed, and what failed.
fn times(answer: Answer) -> (Duration?, Duration?) {
  (answer.passed?.time, answer.failed?.attempt?.value?.time)
}

test "each pattern has its own search for the smallest buffer" {
  found = results_with(Habits {}, synth.search(:buffer, 2ms, ["9ms", "30ms"]))
  expect tried(found) == [20, 20, 10, 10, 4, 6, 8, 20] and Engine.starts == 10
  expect found.answers.map(answer => times(answer)) == [(10ms, 8ms), (none, 20ms)]
  expect found.trials[2..].map(each => each.pauses[0].start.ms())
    == [10, 17, 10, 17, 10, 10, 10, 10]
}

test "a search for the longest pause keeps the pattern's count and gap" {
  found = results_with(Habits {}, synth.search(:pause, 6ms, ["2x35ms/15ms", "13ms"]))
  expect found.answers.map(answer => times(answer)) == [(18ms, 24ms), (12ms, none)]
  expect found.trials[2].pauses.map(pause => (pause.start, pause.end))
    == [(10ms, 16ms), (31ms, 37ms)]
}

test "a buffer that the period forbids isn't tried" {
  found = results_with(Habits {}, synth.search(:buffer, 500us, ["1ms"]))
  expect times(found.answers[0]) == (2ms, none)
}

test "the default watch follows the buffer that's tried, and one that's given doesn't" {
  plan = synth.search(:buffer, 10ms, ["5ms"])
  expect results_with(Habits {}, plan).trials[2..].map(each => each.played) == [65, 72, 65, 72]
  expect results_with(Habits {}, Plan { ..plan, watch: none }).trials.map(each => each.played)
    == [1050, 1050, 1043, 1050, 1033, 1040]
}

test "a value fails if only its last repeat does" {
  once = Habits { on_resume: :skips_a_frame, calm_starts: [3, 4, 5, 7, 8] }
  found = results_with(once, synth.search(:buffer, 5ms, ["2ms"]))
  expect tried(found) == [20, 20, 10, 10, 15, 15] and times(found.answers[0]) == (15ms, 10ms)
  expect found.answers[0].failed == found.trials[5]
    and found.trials[5].verdict.faults() == [:changed_data]
}

test "a search that a run can't begin in has no answer, and keeps its runs" {
  mute = Habits { good_starts: 5, bad_start: :stays_silent }
  found = results_with(mute, synth.search(:buffer, 10ms, ["30ms", "5ms", "6ms"]))
  expect tried(found) == [20, 20, 20] and found.answers.size == 1
  expect found.untried?.count == 2 and found.untried?.reason == :too_slow_to_start(60ms)
}

type Start = Int where 3 <= it <= 20

test "however the runs go, an answer is a step from what failed, and all up to it was ok" (
  target: Target,
  step: Few,
  repeats: Few,
  on_resume: synth.Reaction,
  bad_starts: List<Start>,
  length: Short,
) {
  calm_starts =
    List.filled_by(40, start => Size(start)).filter(start => bad_starts.all(bad => bad != start))
  plan = Plan { ..synth.search(target, step * 1ms, ["{length + 10}ms"]), repeats }
  found = results_with(Habits { on_resume, calm_starts }, plan)
  runs = found.trials[2..]
  (passed, failed) = times(found.answers[0])
  (easiest, hardest, stride) = match target {
    :buffer => (20 / step * step * 1ms, max(step, 2) * 1ms, -step * 1ms)
    :pause => (step * 1ms, (length + 10) / step * step * 1ms, step * 1ms)
  }

  expect found.answers[0].failed?.verdict.outcome() != :passed
  best = passed else {
    expect failed == easiest
    return
  }

  expect failed == if best == hardest { none } else { best + stride }
  expect runs.count(each => time_tried(each) == best) == repeats
  for each in runs {
    time = time_tried(each) else panic("a search's run has a value")
    if (best - time) / stride >= 0 { expect each.verdict.outcome() == :passed }
  }
}

fn search_outcome(habits: Habits, patterns: [Str]) -> Outcome {
  results_with(habits, synth.search(:pause, 12ms, patterns)).search_outcome()
}

test "a search's dropouts are only a fault if it found nothing because of one" {
  expect search_outcome(Habits {}, ["48ms"]) == :passed
  expect search_outcome(Habits { stays_frozen: false }, ["48ms"]) == :unchecked
  expect search_outcome(Habits {}, ["48ms", "2x12ms/100us"]) == :unchecked
  expect search_outcome(Habits {}, ["2x12ms/100us", "5x12ms/100us", "48ms"]) == :failed
}

test "changed data or a crash fails a search, whichever run it came in" {
  on_resume: synth.Reaction = each(:skips_a_frame, :crashes)
  bad_start = each(3..=6)
  calm_starts = List.filled_by(9, start => Size(start)).filter(start => start != bad_start)
  good_starts = each(bad_start, 9)
  expect search_outcome(Habits { on_resume, calm_starts, good_starts }, ["48ms"]) == :failed
}

test "a dropout in an undisturbed run fails a search" {
  expect search_outcome(Habits { bytes_per_ms: 1, good_starts: 2 }, ["48ms"]) == :failed
}

// The results, unless the undisturbed runs weren't finished, and how long they took.
fn results_within(limit: Duration, habits: Habits, plan: Plan) -> (Results?, Duration) {
  began = Clock.monotonic()
  found: Results? = results_with(habits, synth.limited(plan, limit)) catch :out_of_time { none }
  expect not Engine.is_frozen and not Engine.is_running
  (found, Clock.monotonic() - began)
}

test "there are no results if the undisturbed runs weren't finished in time" {
  (found, _) = results_within(each(0ms, 3ms, 40ms, 75ms, 120ms), Habits {}, synth.plan(["5ms"]))
  expect found is none and Engine.starts <= 2
}

test "a test that runs out of time while an engine starts keeps the runs before it" {
  mute = Habits { good_starts: 3, bad_start: :stays_silent }
  (found, _) = results_within(300ms, mute, synth.plan(["30ms", "5ms", "6ms"]))
  expect found?.trials.map(each => each.verdict.faults()) == [[], [], [:dropout]]
  expect found?.untried?.count == 2 and found?.untried?.reason == :out_of_time
}

test "a run that can't begin before the limit isn't out of time" {
  mute = Habits { good_starts: 2, bad_start: :stays_silent }
  (found, _) = results_within(1s, mute, synth.plan(["5ms"]))
  expect found?.untried?.reason == :too_slow_to_start(70ms)
}

test "a run that's cut short keeps the faults that it had, and is otherwise unchecked" {
  (on_resume, faults) = each(
    (synth.Reaction.carries_on, List<Fault>()),
    (:skips_a_frame, [:changed_data]),
    (:hangs, [:dropout]),
  )

  plan = Plan { ..synth.plan(["5ms"]), watch: 200ms }
  (some(found), _) = results_within(550ms, Habits { on_resume }, plan) else panic("it got that far")
  cut = found.trials[2]
  expect cut.verdict.faults() == faults
    and cut.verdict.is_cut_short()
    and cut.verdict.outcome() != :passed
  expect found.untried?.reason == :out_of_time
}

type Percent = Int where 0 <= it <= 120

test "a limit only cuts off the end of a test, and changes nothing if the test is done by then" (
  target: Target?,
  on_resume: synth.Reaction,
  length: Short,
  share: Percent,
) {
  patterns: List<Text> = ["{length + 15}ms", "2x8ms/{length}ms"]
  searching = synth.search(target else :pause, 8ms, [patterns[0], patterns[1]])
  plan = if target is none { Plan { ..searching, goal: none } } else { searching }
  (some(whole), needed) = results_within(1h, Habits { on_resume }, plan) else panic("it has time")
  limit = (needed * share / 100).ms() * 1ms
  (stopped, taken) = results_within(limit, Habits { on_resume }, plan)
  expect taken == min(limit, needed)
  if limit > needed {
    expect stopped == whole
    return
  }

  found = stopped else return
  expect found.untried?.reason == :out_of_time
  for at, each in found.trials {
    if each == whole.trials[at] { continue }
    expect at == found.trials.size - 1 and each.attempt == whole.trials[at].attempt
    expect each.verdict.is_cut_short() and each.verdict.outcome() != :passed
  }
}

test "wherever a search is stopped, its answer is the hardest value that passed all its repeats" {
  // The values are 20, 10, 4, 6 and 8 ms, and only the first two pass.
  plan = synth.search(:buffer, 2ms, ["9ms"])
  (some(found), _) = results_within(each(20..120) * 7ms, Habits {}, plan) else return
  passes = found.trials[2..].count(trial => trial.verdict.outcome() is :passed)
  if found.untried is none {
    expect found.answers.map(answer => (times(answer), answer.is_finished)) == [((10ms, 8ms), true)]
  } else if passes < 2 {
    expect found.answers.is_empty()
  } else {
    best = if passes < 4 { 20ms } else { 10ms }
    expect found.answers.map(answer => (times(answer), answer.is_finished))
      == [((best, none), false)]
  }
}

test "changed data fails a search, even in the run that was cut short" {
  plan = Plan { ..synth.search(:pause, 5ms, ["5ms"]), watch: 200ms }
  (found, _) = results_within(550ms, Habits { on_resume: :skips_a_frame }, plan)
  expect found?.search_outcome() == :failed and found?.answers.size == 0
}

test "a dropout in the run that was cut short doesn't finish its search" {
  plan = Plan { ..synth.search(:pause, 30ms, ["30ms"]), watch: 200ms }
  (some(found), _) = results_within(650ms, Habits {}, plan) else panic("it got that far")
  expect found.trials[2].verdict.faults() == [:dropout] and found.answers.is_empty()
  expect found.search_outcome() != :failed
}

type AroundHalfASecond = Int where 480 <= it <= 520

test "sound that stops for good has ended early, if the buffer is dry and it's been 500 ms" (
  count: Few,
  length: Short,
  watch: AroundHalfASecond,
  buffer: AroundHalfASecond,
) {
  setup = Setup { ..synth.setup, buffer: buffer * 1ms }
  plan = Plan { ..synth.plan(["{count}x{length}ms/20ms"]), setup, watch: watch * 1ms }
  stopped = results_with(Habits { on_resume: :hangs, calm_resumes: count - 1 }, plan).trials[2]
  expect stopped.verdict.has(:ended_early) == (stopped.verdict.has(:dropout) and watch >= 500)
}

test "the 500 ms count from the engine's last write, and not from when the link ran out" {
  // The run ends 625 ms after the engine starts.
  (ms_until_stall, has_ended) = each((Size(120), true), (Size(130), false))
  setup = Setup { ..synth.setup, link_frames: 200 }
  plan = Plan { ..synth.plan(["10ms"]), setup, watch: 600ms }
  habits = Habits { link_bytes: 400, ms_until_stall, ms_stalled: 9999 }
  expect results_with(habits, plan).trials[2].verdict.has(:ended_early) == has_ended
}

test "sound that comes back hasn't ended early, however long it was frozen or silent for" {
  (pattern, ms_to_wake) = each(("900ms", Size(0)), ("5ms", Size(590)))
  plan = Plan { ..synth.plan([pattern]), watch: 600ms }
  expect results_with(Habits { ms_to_wake }, plan).trials[2].verdict.faults() == [:dropout]
}

type Midway = Int where 21 <= it <= 80

test "a run with pauses is ok only if an undisturbed one was nearly full in its second half" (
  ms_until_stall: Midway,
  ms_stalled: Some,
) {
  // This engine has no time to spare, so it never makes up for a stall. It takes 20 ms to fill the
  // buffer, and the second half of the 65 that are played begins with the look at 53.
  steady_starts: List<Size> = [each(1..=3), 3]
  frames_behind = (53 - ms_until_stall).clamp(0, ms_stalled)
  is_slow = steady_starts[0] == 3 and frames_behind > 1
  found = results_of(Habits { bytes_per_ms: 2, ms_until_stall, ms_stalled, steady_starts }, ["5ms"])
  expect found.trials.map(each => each.verdict.outcome())
    == [:passed, :passed, if is_slow { :unchecked } else { :passed }]
}
