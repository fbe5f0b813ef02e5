// Runs whole sessions on the simulated engine. A test file that uses these has the same `with`
// line.
import ./engine { Engine }
import ./plan { Plan }
import ./results { Results }
import ./session
import ./synth { Habits, synth }

with Engine = synth()

pub type Few = Int where 1 <= it <= 4
pub type Short = Int where 1 <= it <= 15

pub fn results_with(habits: Habits, plan: Plan) -> Results {
  Engine.prepare(habits)
  session.run(plan)
}

pub fn results_of(habits: Habits, patterns: [Str]) -> Results {
  results_with(habits, synth.plan(patterns))
}

// The results, unless the undisturbed runs weren't finished, and how long they took.
pub fn results_within(limit: Duration, habits: Habits, plan: Plan) -> (Results?, Duration) {
  began = Clock.monotonic()
  found: Results? = results_with(habits, synth.limited(plan, limit)) catch :out_of_time { none }
  expect not Engine.is_frozen and not Engine.is_running
  (found, Clock.monotonic() - began)
}
