// A whole test: two undisturbed runs, and then a fresh run of the engine for each repeat of each
// pattern. A search makes those repeats at each value that it tries.
part session_terms

import system
import ./baseline { Baseline, both_fell_behind, is_baseline_of }
import ./engine { Ending, Failure }
import ./listener { Recording }
import ./pattern { Pattern }
import ./plan { Attempt, Plan }
import ./report
import ./results { Answer, Results, Untried }
import ./search { Goal, Value, are_adjacent, hardness, is_value }
import ./setup { Script }
import ./trial {
  Trial, is_paused_trial, is_undisturbed_trial, is_watched_if_ok, summarize_paused,
  summarize_undisturbed,
}

// The engine ended by itself in an undisturbed run, after this many frames.
pub data TooShort { frames: Size, ending: Ending }

pub fn run(plan: Plan) -> Results {
  // The claims on these functions cover every run.
  claim never uses listener.record except [record_undisturbed, run_once]
  claim if succeeds and plan.goal is none { are_in_order(result.trials, plan) }

  // Every pattern has all its trials, up to one whose run couldn't begin or was cut short. None is
  // tried after that.
  claim if succeeds and plan.goal is none {
    if result.untried is some(untried) {
      finished = plan.patterns.size - untried.count
      made = result.trials.size - 2 - finished * plan.repeats
      plan.patterns.get(finished) == untried.first
        and 0 <= made <= plan.repeats
        and (made < plan.repeats or ends_cut_short(result.trials))
    } else {
      result.trials.size == 2 + plan.patterns.size * plan.repeats
    }
  }

  // With a search, each pattern has an answer, up to one whose run couldn't begin or ran out of
  // time. That one has none, or an unfinished one if it ran out of time.
  claim if succeeds and plan.goal is not none {
    if result.untried is some(untried) {
      finished = plan.patterns.size - untried.count
      plan.patterns.get(finished) == untried.first
        and finished
          <= result.answers.size
          <= finished + if untried.reason is :out_of_time { 1 } else { 0 }
        and every place, answer in result.answers { answer.is_finished == (place < finished) }
    } else {
      result.answers.size == plan.patterns.size
        and every answer in result.answers { answer.is_finished }
    }
  }

  // Nobody is given an answer that wasn't tried in full, or that an easier run contradicts.
  claim if succeeds and plan.goal is some(goal) {
    result.answers.size <= plan.patterns.size and every place, answer in result.answers {
      rests_on(answer, place, result.trials, plan)
        and is_at_the_edge(answer, plan.patterns[place], goal, plan)
    }
  }

  // It only stops early at a run that couldn't begin or was cut short, and keeps one that was cut.
  claim if succeeds { made_runs_for(result.trials.size) }
  claim if succeeds and result.untried is some(untried) {
    if untried.reason is :out_of_time { ran_out_of_time() } else { listener.record failed _ }
  }

  claim if succeeds { match_their_runs(result.trials, plan) }

  // An engine is called slow exactly when neither undisturbed run kept up.
  claim if succeeds {
    listener.record.calls[0].result is some(first)
      and listener.record.calls[1].result is some(second)
      and result.is_slow == both_fell_behind(first, second, plan.setup)
  }

  claim if succeeds and result.untried is none { listener.record.calls.size == result.trials.size }

  // Once a run with pauses has been tried, only an interruption can lose the results.
  claim if fails {
    listener.record.calls.size <= 2 or listener.record failed :interrupted
  }

  // Nobody is told that a run was ok unless it got all the sound that they asked to have watched.
  claim if succeeds {
    every trial in result.trials { is_watched_if_ok(trial, plan) }
  }

  var trials = List<Trial>(), answers = List<Answer>(), untried: Untried? = none
  baseline = make_baseline(plan, edit trials)
  for place, pattern in plan.patterns {
    invariant untried is none and listener.record never failed _
    invariant every answer in answers { answer.is_finished }
    invariant trials.size == listener.record.calls.size and match_their_runs(trials, plan)
    invariant every trial in trials { is_watched_if_ok(trial, plan) }
    invariant if plan.goal is none {
      answers.is_empty() and trials.size == 2 + place * plan.repeats and are_in_order(trials, plan)
    }

    invariant every trial in trials {
      if trial.attempt is some(attempt) { attempt.place < place }
    }

    invariant if plan.goal is some(goal) {
      answers.size == place and every at, answer in answers {
        rests_on(answer, at, trials, plan) and is_at_the_edge(answer, plan.patterns[at], goal, plan)
      }
    }

    spec earlier = trials
    spec found = answers
    {
      if plan.goal is some(goal) {
        answers.push(run_search(plan, place, goal, baseline, edit trials))
        if not answers[place].is_finished { fail Failure.out_of_time }
      } else {
        run_repeats(plan, place, none, baseline, edit trials)
      }
    } catch reason {
      if reason is :interrupted { fail reason }
      untried = Untried { count: plan.patterns.size - place, first: pattern, reason }
    }

    prove every at, answer in found { rests_on(answer, at, trials, plan) } by {
      still_rests_on(answer, at, earlier, trials, plan)
    }

    prove every at in 2..earlier.size {
      listener.record.calls[at].result is some(own)
        and is_paused_trial(trials[at], own, baseline, plan)
    }

    prove every at in earlier.size..trials.size {
      listener.record.calls[at].result is some(own)
        and is_paused_trial(trials[at], own, baseline, plan)
    }

    if untried is not none { break }
  }

  Results { trials, answers, untried, is_slow: baseline.is_slow }
}

fn run_search(
  plan: Plan,
  place: Size,
  goal: Goal,
  baseline: Baseline,
  edit trials: List<Trial>,
) -> Answer {
  proved require place < plan.patterns.size
  proved require baseline.reference.frame_bytes == plan.setup.format.frame_bytes()
  proved require every trial in trials { trial.attempt?.place != place }
  claim gained_their_runs(trials, old trials, baseline, plan)
  claim made_runs_for(trials.size - old trials.size)
  claim if fails :out_of_time or (succeeds and not result.is_finished) {
    ran_out_of_time()
  } else {
    fails == (listener.record failed _)
  }

  claim if fails :interrupted { listener.record failed :interrupted }
  claim every at in old trials.size..trials.size { is_of_search(trials[at], place, goal, plan) }
  claim if succeeds { rests_on(result, place, trials, plan) }
  claim if succeeds { is_at_the_edge(result, plan.patterns[place], goal, plan) }

  pattern = plan.patterns[place]
  var search = plan.search_of(goal, pattern) else panic("a range with no values is refused")
  var answer = Answer { pattern, target: goal.target, passed: none, failed: none }
  while search.next() is some(value) {
    invariant gained_their_runs(trials, old trials, baseline, plan)
    invariant listener.record.calls.size == trials.size - old trials.size
    invariant answer.is_finished and listener.record never failed _
    invariant search.goal == goal and (search.least, search.most) == plan.ends(goal, pattern)
    invariant (answer.pattern, answer.target) == (pattern, goal.target)
    invariant answer.passed == search.passed() and answer.failed?.attempt?.value == search.failed()
    invariant if answer.passed is some(passed) { is_value(passed, goal, search.least, search.most) }
    invariant every at in old trials.size..trials.size {
      is_of_search(trials[at], place, goal, plan)
    }

    invariant every trial in trials {
      if trial.attempt is some(attempt)
          and attempt.place == place
          and attempt.value is some(tried) {
        (answer.passed is some(passed) and hardness(tried) <= hardness(passed))
          or (search.failed() is some(failed) and hardness(tried) >= hardness(failed))
      }
    }

    invariant rests_on(answer, place, trials, plan)

    run_repeats(plan, place, value, baseline, edit trials) catch reason {
      if reason is not :out_of_time or answer.passed is none { fail reason }
      return Answer { ..answer, failed: none, is_finished: false }
    }

    last = trials[trials.size - 1]
    has_passed = last.verdict.outcome() is :passed
    search.note(has_passed)
    if has_passed { answer.passed = value } else { answer.failed = last }
  }

  answer
}

// A value that's being tried has failed as soon as one of its runs isn't ok, so that's its last.
fn run_repeats(
  plan: Plan,
  place: Size,
  value: Value?,
  baseline: Baseline,
  edit trials: List<Trial>,
) {
  proved require place < plan.patterns.size
  proved require baseline.reference.frame_bytes == plan.setup.format.frame_bytes()
  claim gained_their_runs(trials, old trials, baseline, plan)
  claim made_runs_for(trials.size - old trials.size)
  claim if fails :out_of_time { ran_out_of_time() } else { fails == (listener.record failed _) }
  claim if fails {
    trials.size < old trials.size + plan.repeats or ends_cut_short(trials)
  }

  claim if fails :interrupted { listener.record failed :interrupted }
  claim are_repeats(trials, old trials.size, place, value, plan)
  claim if succeeds {
    old trials.size < trials.size
      and (trials.size == old trials.size + plan.repeats
        or (value is not none and trials[trials.size - 1].verdict.outcome() is not :passed))
  }

  claim if value is not none {
    every at in old trials.size..trials.size - 1 { trials[at].verdict.outcome() is :passed }
  }

  pattern = plan.patterns[place]
  for repeat in 0..plan.repeats {
    invariant gained_their_runs(trials, old trials, baseline, plan)
    invariant listener.record.calls.size == trials.size - old trials.size == repeat
    invariant listener.record never failed _
    invariant are_repeats(trials, old trials.size, place, value, plan)
    invariant if value is not none {
      every at in old trials.size..trials.size { trials[at].verdict.outcome() is :passed }
    }

    trials.push(run_once(plan, Attempt { place, pattern, value, repeat }, baseline))
    trial = trials[trials.size - 1]
    if value is not none {
      Log.line("stutter: {system.unquoted_line(report.progress(plan, trial))}")
    }

    // It's kept for any fault that it already had, but doesn't settle its value.
    if trial.verdict.is_cut_short() { fail Failure.out_of_time }
    if value is not none and trial.verdict.outcome() is not :passed { return }
  }
}

fn run_once(plan: Plan, attempt: Attempt, baseline: Baseline) -> Trial {
  proved require baseline.reference.frame_bytes == plan.setup.format.frame_bytes()

  // The pauses are the attempt's. They begin when they were asked to, and are watched for as long.
  claim before listener.record(setup, script) {
    setup == plan.setup_of(attempt)
      and script.pattern == attempt.pauses()
      and script.lead == plan.lead + 7ms * attempt.repeat
      and script.watch == plan.watch_of(attempt)
  }

  claim listener.record.calls.size == 1
  claim fails == (listener.record failed _)
  claim if fails :out_of_time { listener.record failed :out_of_time }
  claim if succeeds { result.verdict.is_cut_short() == ended_mid_run() }
  claim if fails :interrupted { listener.record failed :interrupted }
  claim if succeeds {
    result.attempt == attempt
      and is_watched_if_ok(result, plan)
      and listener.record.calls[0].result is some(own)
      and is_paused_trial(result, own, baseline, plan)
  }

  // A run reads no further than the reference goes, since the rest couldn't be compared.
  max_frames = min(plan.max_frames(), baseline.reference.frames)
  script = Script {
    lead: plan.lead_of(attempt.repeat),
    pattern: attempt.pauses(),
    watch: plan.watch_of(attempt),
    max_frames,
    extra_frames: baseline.reference.frames - max_frames,
  }

  summarize_paused(listener.record(plan.setup_of(attempt), script), attempt, baseline, plan)
}

fn make_baseline(plan: Plan, edit trials: List<Trial>) -> Baseline {
  proved require trials.is_empty()
  claim listener.record.calls.size <= 2
  claim if succeeds { listener.record never failed _ }
  claim every trial in trials { trial.attempt is none }
  claim every trial in trials { is_watched_if_ok(trial, plan) }
  claim if succeeds {
    runs = listener.record.calls
    trials.size == runs.size == 2
      and runs[0].result is some(first)
      and is_undisturbed_trial(trials[0], first, plan)
      and runs[1].result is some(second)
      and is_undisturbed_trial(trials[1], second, plan)
      and is_baseline_of(result, first, second, plan.setup)
  }

  first = record_undisturbed(plan)
  second = record_undisturbed(plan)
  trials.push(summarize_undisturbed(first, plan))
  trials.push(summarize_undisturbed(second, plan))
  Baseline(first, second, plan.setup)
}

fn record_undisturbed(plan: Plan) -> Recording {
  claim before listener.record(setup, script) { setup == plan.setup and script.pattern is none }

  script = Script {
    lead: plan.longest_run(),
    max_frames: plan.max_frames(),
    extra_frames: plan.most_ahead(),
  }

  recording = listener.record(plan.setup, script)
  if recording.is_cut_short { fail Failure.out_of_time }
  if recording.playback.is_closed {
    fail TooShort { frames: recording.playback.buffer.received, ending: recording.ending }
  }

  recording
}
