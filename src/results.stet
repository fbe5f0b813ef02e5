// What a whole test found.
import ./engine { Failure }
import ./pattern { Pattern }
import ./search { Target, Value }
import ./trial { Trial }
import ./verdict { Outcome }

// There's an answer for each search that was finished, in the patterns' order. One that ran out of
// time has one too, if a value had passed.
pub data Results {
  trials: List<Trial>,
  answers: List<Answer>,
  untried: Untried? = none,
  is_slow: Bool,  // whether the engine is slower than playback
}

pub data Answer {
  pattern: Pattern,
  target: Target,
  passed: Value?,  // the hardest value that passed
  failed: Trial?,  // the run that failed at the next harder one, or at the easiest if none passed
  is_finished: Bool = true,  // If it isn't, it cites no failed run.
}

// A run with the `first` of these patterns couldn't begin or ran out of time, so the test went no
// further.
pub data Untried { count: Size, first: Pattern, reason: Failure }

// The outcome of a test with no search, as far as it went.
pub fn Results.plain_outcome(self) -> Outcome {
  verdict.overall(@trials.map(trial => trial.verdict))
}

// A search causes dropouts on purpose, so one at a tried value is only a fault if nothing passed.
pub spec fn found_a_fault(results: Results) -> Bool {
  (any trial in results.trials {
    trial.verdict.has(:changed_data)
      or trial.verdict.has(:ended_early)
      or (trial.attempt is none and trial.verdict.has(:dropout))
  })
    or any answer in results.answers {
      answer.passed is none and answer.failed is some(failed) and failed.verdict.has(:dropout)
    }
}

// The outcome of a test with a search, as far as it went.
pub fn Results.search_outcome(self) -> Outcome {
  claim (result is :failed) == found_a_fault(self)
  claim (result is :passed)
    == (not found_a_fault(self) and @answers.all(answer => answer.passed is not none))

  for trial in @trials {
    if trial.verdict.has(:changed_data) or trial.verdict.has(:ended_early) { return :failed }
    if trial.attempt is none and trial.verdict.has(:dropout) { return :failed }
  }

  fruitless = @answers.filter(answer => answer.passed is none)
  if fruitless.any(answer => answer.failed?.verdict.has(:dropout) == true) { return :failed }
  if fruitless.is_empty() { :passed } else { :unchecked }
}
