// The terms that the claims in session.stet are stated in. Nothing here is ever run.
part of session

// Each trial is a true account of its own run.
spec fn match_their_runs(trials: [Trial], plan: Plan) -> Bool {
  runs = listener.record.calls
  2 <= trials.size <= runs.size
    and runs[0].result is some(first)
    and is_undisturbed_trial(trials[0], first, plan)
    and runs[1].result is some(second)
    and is_undisturbed_trial(trials[1], second, plan)
    and last make_baseline returned baseline
    and is_baseline_of(baseline, first, second, plan.setup)
    and every at in 2..trials.size {
      runs[at].result is some(own) and is_paused_trial(trials[at], own, baseline, plan)
    }
}

// After the undisturbed runs come all the repeats of each pattern in turn.
spec fn are_in_order(trials: [Trial], plan: Plan) -> Bool {
  every at in 2..trials.size {
    trials[at].attempt is some(attempt)
      and plan.patterns.get(attempt.place) == attempt.pattern
      and attempt.value is none
      and attempt.repeat < plan.repeats
      and at == 2 + attempt.place * plan.repeats + attempt.repeat
  }
}

// These trials were added by the runs that were made, and each is a true account of its own.
spec fn gained_their_runs(
  trials: [Trial],
  earlier: [Trial],
  baseline: Baseline,
  plan: Plan,
) -> Bool {
  runs = listener.record.calls
  earlier.size <= trials.size <= earlier.size + runs.size
    and trials[..earlier.size] == earlier
    and every at in earlier.size..trials.size {
      runs[at - earlier.size].result is some(own)
        and is_paused_trial(trials[at], own, baseline, plan)
        and is_watched_if_ok(trials[at], plan)
    }
}

// From `start` on, they're the first repeats of one pattern and value, in order.
spec fn are_repeats(trials: [Trial], start: Size, place: Int, value: Value?, plan: Plan) -> Bool {
  trials.size <= start + plan.repeats and every at in start..trials.size {
    trials[at].attempt is some(attempt)
      and attempt.place == place
      and plan.patterns.get(place) == attempt.pattern
      and attempt.value == value
      and attempt.repeat == at - start
  }
}

spec fn is_run_at(trial: Trial, place: Int, value: Value) -> Bool {
  trial.attempt is some(attempt) and attempt.place == place and attempt.value == value
}

// The value was run as often as was asked, and every run of its search at it or at an easier value
// was ok.
spec fn is_earned(value: Value, place: Int, trials: [Trial], plan: Plan) -> Bool {
  trials.count(trial => is_run_at(trial, place, value)) == plan.repeats and every trial in trials {
    if trial.attempt is some(attempt)
        and attempt.place == place
        and attempt.value is some(tried)
        and hardness(tried) <= hardness(value) {
      trial.verdict.outcome() is :passed
    }
  }
}

// The run is one of this search's, and wasn't ok.
spec fn is_failure_of(failed: Trial, place: Int, trials: [Trial]) -> Bool {
  trials.has(failed)
    and failed.attempt?.place == place
    and failed.attempt?.value is not none
    and failed.verdict.outcome() is not :passed
}

spec fn rests_on(answer: Answer, place: Int, trials: [Trial], plan: Plan) -> Bool {
  opaque
  (if answer.passed is some(value) { is_earned(value, place, trials, plan) } else { true })
    and (if answer.failed is some(failed) { is_failure_of(failed, place, trials) } else { true })
}

// The runs of other patterns have no bearing on an answer.
proof fn still_rests_on(answer: Answer, place: Int, earlier: [Trial], trials: [Trial], plan: Plan) {
  require earlier.size <= trials.size and trials[..earlier.size] == earlier
  require every at in earlier.size..trials.size { trials[at].attempt?.place != place }
  require rests_on(answer, place, earlier, plan)
  claim rests_on(answer, place, trials, plan)
}

// What passed is a value of the pattern's range, and the next harder failed or is out of range. An
// unfinished search only says what passed.
spec fn is_at_the_edge(answer: Answer, pattern: Pattern, goal: Goal, plan: Plan) -> Bool {
  opaque
  (least, most) = plan.ends(goal, pattern)
  (answer.pattern, answer.target) == (pattern, goal.target)
    and (if answer.passed is some(value) { is_value(value, goal, least, most) } else { true })
    and if answer.is_finished {
      are_adjacent(answer.passed, answer.failed?.attempt?.value, goal, least, most)
    } else {
      answer.passed is not none and answer.failed is none
    }
}

// It's a repeat of the pattern at this place, at a value of its range.
spec fn is_of_search(trial: Trial, place: Int, goal: Goal, plan: Plan) -> Bool {
  trial.attempt is some(attempt)
    and attempt.place == place
    and plan.patterns.get(place) == attempt.pattern
    and attempt.repeat < plan.repeats
    and attempt.value is some(value)
    and is_value(
      value,
      goal,
      plan.ends(goal, attempt.pattern).0,
      plan.ends(goal, attempt.pattern).1,
    )
}

// The latest run was still playing at the deadline.
spec fn ended_mid_run() -> Bool { last listener.record returned own and own.is_cut_short }

spec fn ends_cut_short(trials: [Trial]) -> Bool {
  trials.last() is some(last)
    and last.verdict.is_cut_short()
    and last.verdict.outcome() is not :passed
}

spec fn ran_out_of_time() -> Bool { listener.record failed :out_of_time or ended_mid_run() }

// Each run has a trial, but for one that couldn't begin.
spec fn made_runs_for(trials: Int) -> Bool {
  listener.record.calls.size == trials + if listener.record failed _ { 1 } else { 0 }
}
