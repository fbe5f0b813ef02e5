import ./engine { Engine }
import ./plan { Plan }
import ./simulated { results_with, results_within }
import ./synth { Habits, synth }

with Engine = synth()

fn search_outcome(habits: Habits, patterns: [Str]) -> Outcome {
  results_with(habits, synth.search(:pause, 12ms, patterns)).search_outcome()
}

test "a search's dropouts are only a fault if it found nothing because of one" {
  expect search_outcome(Habits {}, ["48ms"]) == :passed
  expect search_outcome(Habits { stays_frozen: false }, ["48ms"]) == :unchecked
  expect search_outcome(Habits {}, ["48ms", "2x12ms/100us"]) == :unchecked
  expect search_outcome(Habits {}, ["2x12ms/100us", "5x12ms/100us", "48ms"]) == :failed
}

test "changed data or a crash fails a search, whichever run it came in" {
  on_resume: synth.Reaction = each(:skips_a_frame, :crashes)
  bad_start = each(3..=6)
  calm_starts = List.filled_by(9, start => Size(start)).filter(start => start != bad_start)
  good_starts = each(bad_start, 9)
  expect search_outcome(Habits { on_resume, calm_starts, good_starts }, ["48ms"]) == :failed
}

test "a dropout in an undisturbed run fails a search" {
  expect search_outcome(Habits { bytes_per_ms: 1, good_starts: 2 }, ["48ms"]) == :failed
}

test "changed data fails a search, even in the run that was cut short" {
  plan = Plan { ..synth.search(:pause, 5ms, ["5ms"]), watch: 200ms }
  (found, _) = results_within(550ms, Habits { on_resume: :skips_a_frame }, plan)
  expect found?.search_outcome() == :failed and found?.answers.size == 0
}

test "a dropout in the run that was cut short doesn't finish its search" {
  plan = Plan { ..synth.search(:pause, 30ms, ["30ms"]), watch: 200ms }
  (some(found), _) = results_within(650ms, Habits {}, plan) else panic("it got that far")
  expect found.trials[2].verdict.faults() == [:dropout] and found.answers.is_empty()
  expect found.search_outcome() != :failed
}
