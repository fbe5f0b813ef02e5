// How a run is judged, rule by rule.
import ./engine { Engine }
import ./plan { Plan }
import ./setup { Setup }
import ./simulated { Few, Short, results_of, results_with }
import ./synth { Habits, synth }
import ./trial { Trial }

with Engine = synth()

type Some = Int where 0 <= it <= 12
type LinkFrames = Int where 12 <= it <= 60

fn trial_of(habits: Habits, pattern: Str) -> Trial {
  require synth.plan([pattern]).longest_run() <= 24h  // The program refuses a longer one.

  results_of(habits, [pattern]).trials[2]
}

// Tries one pattern over a link of any size, and watches for longer than that and the buffer.
fn trial_over(link_frames: Size, habits: Habits, pattern: Str) -> Trial {
  setup = Setup { ..synth.setup, link_frames }
  plan = Plan { ..synth.plan([pattern]), setup, lead: 70ms, watch: 40ms + link_frames * 1ms }
  results_with(Habits { ..habits, link_bytes: 2 * link_frames }, plan).trials[2]
}

fn outcome(habits: Habits, patterns: [Str]) -> Outcome {
  results_of(habits, patterns).plain_outcome()
}

// Dropouts and refills

test "the verdict goes by the measured pause, and not by the planned one" {
  overrun = trial_of(Habits { ms_to_stop: 30 }, "5ms")
  expect overrun.verdict.faults() == [:dropout] and overrun.needed == 30
  expect overrun.pauses.map(pause => pause.length()) == [30ms]
}

test "a slower engine takes longer to refill, and one with no time to spare never does" {
  // One frame is left, and 7 wait in the link. The 11 that make it 19 come as the engine gains.
  expect trial_of(Habits { bytes_per_ms: 6 }, "19ms").refill == 6ms
  expect trial_of(Habits { bytes_per_ms: 4 }, "19ms").refill == 11ms
  expect trial_of(Habits { bytes_per_ms: 2 }, "19ms").refill is none
}

test "an engine that's too slow drops out undisturbed" {
  expect results_of(Habits { bytes_per_ms: 1 }, ["1ms"]).trials[0].verdict.faults() == [:dropout]
}

// Changed data

test "a dropout and changed data are different faults" {
  skips = Habits { on_resume: :skips_a_frame }
  expect trial_of(Habits {}, "5ms").verdict.faults() == []
  expect trial_of(Habits {}, "30ms").verdict.faults() == [:dropout]
  expect trial_of(skips, "5ms").verdict.faults() == [:changed_data]
  expect trial_of(skips, "30ms").verdict.faults() == [:dropout, :changed_data]
}

test "an engine that never repeats its sound isn't blamed for changed data, and doesn't pass" {
  noisy = Habits { noise_from_byte: 50 }
  expect trial_of(noisy, "5ms").verdict.doubts == [:not_compared(25)]
  expect outcome(noisy, ["5ms"]) == :unchecked
  expect outcome(noisy, ["5ms", "30ms"]) == :failed
}

test "a difference that came before any pause isn't changed data, and doesn't pass" {
  reseeded = Habits { reseeded_from_byte: 0 }
  expect trial_of(reseeded, "5ms").verdict.outcome() == :unchecked
  expect trial_of(reseeded, "30ms").verdict.faults() == [:dropout]
}

test "the first frame that differs is changed data just if it was written after the first pause" {
  // The buffer holds 20 frames, 10 more have come in by the end of the lead, and 7 wait in the
  // link.
  frame = each(0..60)
  judged = trial_of(Habits { reseeded_from_byte: 2 * frame }, "2x5ms/10ms").verdict
  expect judged.change?.first == if frame >= 37 { frame } else { none }
  expect judged.outcome() == if frame >= 37 { :failed } else { :unchecked }
  expect judged.doubts == if frame >= 37 { [] } else { [:differed_before_pause(frame)] }
}

// Crashes, and sound that stops

test "an engine that crashes when it's resumed has ended early" {
  crashed = trial_of(Habits { on_resume: :crashes }, "3x5ms/20ms")
  expect crashed.verdict.faults() == [:ended_early]
    and crashed.verdict.early_end == :closed(:exited(7))
  expect crashed.verdict.doubts == [:pauses_missed(1), :nothing_new]
}

test "a crash is reported though the run is over before its output is" {
  plan = Plan { ..synth.plan(["1ms"]), watch: 1ms }
  crashed = results_with(Habits { on_resume: :crashes, is_seen_to_stop: false }, plan).trials[2]
  expect crashed.verdict.faults() == [:ended_early]
    and crashed.verdict.early_end == :crashed(:exited(7))
}

test "a crash is still reported if the engine then won't start again" {
  locking = Habits { on_resume: :crashes, good_starts: 3, bad_start: :exits_at_once }
  trials = results_of(locking, ["5ms", "6ms"]).trials
  expect trials.map(each => each.verdict.faults()) == [[], [], [:ended_early]]
}

test "an engine that hangs when it's resumed doesn't pass, even if the buffer outlasts the run" {
  hangs = Habits { on_resume: :hangs }
  expect trial_of(hangs, "5ms").verdict.faults() == [:dropout]
  brief = results_with(hangs, Plan { ..synth.plan(["5ms"]), watch: 10ms }).trials[2]
  expect brief.verdict.faults() == [] and brief.verdict.doubts == [:nothing_new]
}

type AroundHalfASecond = Int where 480 <= it <= 520

test "sound that stops for good has ended early, if the buffer is dry and it's been 500 ms" (
  count: Few,
  length: Short,
  watch: AroundHalfASecond,
  buffer: AroundHalfASecond,
) {
  setup = Setup { ..synth.setup, buffer: buffer * 1ms }
  plan = Plan { ..synth.plan(["{count}x{length}ms/20ms"]), setup, watch: watch * 1ms }
  stopped = results_with(Habits { on_resume: :hangs, calm_resumes: count - 1 }, plan).trials[2]
  expect stopped.verdict.has(:ended_early) == (stopped.verdict.has(:dropout) and watch >= 500)
}

test "the 500 ms count from the engine's last write, and not from when the link ran out" {
  // The run ends 625 ms after the engine starts.
  (ms_until_stall, has_ended) = each((Size(120), true), (Size(130), false))
  setup = Setup { ..synth.setup, link_frames: 200 }
  plan = Plan { ..synth.plan(["10ms"]), setup, watch: 600ms }
  habits = Habits { link_bytes: 400, ms_until_stall, ms_stalled: 9999 }
  expect results_with(habits, plan).trials[2].verdict.has(:ended_early) == has_ended
}

test "sound that comes back hasn't ended early, however long it was frozen or silent for" {
  (pattern, ms_to_wake) = each(("900ms", Size(0)), ("5ms", Size(590)))
  plan = Plan { ..synth.plan([pattern]), watch: 600ms }
  expect results_with(Habits { ms_to_wake }, plan).trials[2].verdict.faults() == [:dropout]
}

// Pauses that weren't all made and confirmed

test "a pause that the system didn't confirm doesn't pass" {
  expect outcome(Habits {}, ["5ms"]) == :passed
  expect outcome(Habits { is_seen_to_stop: false }, ["5ms"]) == :unchecked
  expect outcome(Habits { stays_frozen: false }, ["5ms"]) == :unchecked
}

test "a long burst is made in full, though each pause runs a little over" {
  burst = trial_of(Habits { ms_to_stop: 2 }, "200x1ms/3ms")
  expect burst.pauses.size == 200 and burst.verdict.outcome() == :passed
}

test "a burst that runs so far over that the reference is used up doesn't pass" {
  burst = trial_of(Habits { ms_to_stop: 4 }, "200x1ms/3ms")
  expect burst.verdict.faults() == [] and burst.verdict.doubts.first() is some(:pauses_missed(_))
}

test "a burst that runs so far over that part of the watch is lost doesn't pass" {
  burst = trial_of(Habits { ms_to_stop: 3 }, "35x1ms/3ms")
  expect burst.pauses.size == 35 and burst.verdict.outcome() == :unchecked
}

// The link at a pause

test "a burst isn't ok just because the link was full when it began" {
  // In these 25 ms the engine only has time to make 2 frames, and the buffer holds 20.
  expect trial_of(Habits { bytes_per_ms: 4 }, "2x12ms/1ms").verdict.outcome() == :unchecked
}

test "the link doesn't cover for an engine that's slow to get going" {
  expect trial_of(Habits { ms_to_wake: 12 }, "10ms").verdict.outcome() == :unchecked
}

test "the link doesn't count against an engine that refills the buffer by itself" {
  expect trial_of(Habits {}, "4x15ms/10ms").verdict.outcome() == :passed
}

test "a block that came just before a freeze is the engine's own, if the buffer had room for it" {
  // This engine never catches up, so the buffer only lasts if it gets those blocks.
  expect trial_of(Habits { bytes_per_ms: 2 }, "10x2ms/2ms").verdict.outcome() != :passed
  caught = Habits { bytes_per_ms: 2, is_caught_writing: true }
  expect trial_of(caught, "10x2ms/2ms").verdict.outcome() == :passed
}

test "a pattern is ok just if the engine's own writing would see the buffer through it" (
  link_frames: LinkFrames,
  frames_per_ms: Few,
  ready_frames: Some,
  ms_to_wake: Some,
  count: Few,
  length: Short,
  gap: Short,
) {
  // This engine has no link, and what doesn't fit in the buffer is lost at each pause or stall.
  var level = 20, lowest = 20
  for pause in 1..=count {
    running = if pause < count { gap } else { 40 }
    asleep = min(ms_to_wake, running)
    frozen_level = min(level, 20) - length
    waking_level = min(frozen_level + ready_frames, 20) - asleep
    lowest = min(lowest, min(frozen_level, waking_level))
    level = waking_level + (running - asleep) * (frames_per_ms - 1)
  }

  habits = Habits { bytes_per_ms: 2 * frames_per_ms, ready_bytes: 2 * ready_frames, ms_to_wake }
  outcome = trial_over(link_frames, habits, "{count}x{length}ms/{gap}ms").verdict.outcome()

  // A period is one frame, and that much doubt may go against the engine.
  if lowest < 0 { expect outcome != :passed }
  if lowest >= 1 { expect outcome == :passed }
}

type Many = Int where 1 <= it <= 12

test "however long a burst is, a fault at its last pause is found behind the link" (
  link_frames: LinkFrames,
  count: Many,
  gap: Short,
) {
  (on_resume, fault) = each(
    (synth.Reaction.skips_a_frame, Fault.changed_data),
    (:hangs, :dropout),
    (:crashes, :ended_early),
  )

  habits = Habits { bytes_per_ms: 2 * link_frames, on_resume, calm_resumes: count - 1 }
  expect trial_over(link_frames, habits, "{count}x2ms/{gap}ms").verdict.faults() == [fault]
}

// The link in a stall

test "what a ready block leaves in the link doesn't cover the stall that follows it" {
  judged = trial_over(60, Habits { ready_bytes: 100, ms_to_wake: 25 }, "1ms").verdict
  expect judged.doubts == [:carried_through_stall(5)]
}

type AnyTime = Int where 6 <= it <= 110
type Stall = Int where 0 <= it <= 40

test "whenever a stall comes, a run is ok just if the buffer would outlast it with no link" (
  link_frames: LinkFrames,
  ms_until_stall: AnyTime,
  ms_stalled: Stall,
  length: Short,
) {
  // This engine has no link. It fills the buffer in its first 3 ms, and is frozen 70 ms later.
  var level = 20, lowest = 20
  for ms in 3..73 + length + 40 + link_frames {
    level -= 1
    lowest = min(lowest, level)
    is_idle = 0 <= ms - ms_until_stall < ms_stalled or 0 <= ms - 73 < length
    if not is_idle { level = min(level + 8, 20) }
  }

  habits = Habits { bytes_per_ms: 16, ms_until_stall, ms_stalled }
  outcome = trial_over(link_frames, habits, "{length}ms").verdict.outcome()

  // Each end of a stall is only seen to within a period.
  if lowest < -2 { expect outcome != :passed }
  if lowest >= 1 { expect outcome == :passed }
}

test "an undisturbed run isn't judged for a stall that the link covered" {
  stalls = Habits { ms_until_stall: 30, ms_stalled: 25, steady_starts: [] }
  expect results_of(stalls, ["1ms"]).trials.map(each => each.verdict.outcome())
    == [:passed, :passed, :unchecked]
}

// Engines that are slower than playback

type Midway = Int where 21 <= it <= 80

test "a run with pauses is ok only if an undisturbed one was nearly full in its second half" (
  ms_until_stall: Midway,
  ms_stalled: Some,
) {
  // This engine has no time to spare, so it never makes up for a stall. It takes 20 ms to fill the
  // buffer, and the second half of the 65 that are played begins with the look at 53.
  steady_starts: List<Size> = [each(1..=3), 3]
  frames_behind = (53 - ms_until_stall).clamp(0, ms_stalled)
  is_slow = steady_starts[0] == 3 and frames_behind > 1
  found = results_of(Habits { bytes_per_ms: 2, ms_until_stall, ms_stalled, steady_starts }, ["5ms"])
  expect found.trials.map(each => each.verdict.outcome())
    == [:passed, :passed, if is_slow { :unchecked } else { :passed }]
}
