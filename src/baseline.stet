// What the two undisturbed runs show of an engine. Every run with pauses is judged against it.
import ./audio { due_by }
import ./buffer { fell_behind }
import ./listener { Recording }
import ./samples { Reference }
import ./setup { Setup }

pub type Baseline {
  pub readonly reference: Reference,
  pub readonly is_slow: Bool,  // whether neither run kept up with playback
}

pub fn Baseline.new(take first: Recording, second: Recording, setup: Setup) -> Baseline {
  claim is_baseline_of(result, old first, second, setup)

  margin = setup.margin()
  is_slow = not first.playback.buffer.kept_up(margin) and not second.playback.buffer.kept_up(margin)
  reference = Reference(first.playback.samples, second.playback.samples, setup.format.frame_bytes())
  Baseline { reference, is_slow }
}

// For claims: it has the samples of these two runs, and is slow exactly if both fell behind.
pub spec fn is_baseline_of(
  baseline: Baseline,
  first: Recording,
  second: Recording,
  setup: Setup,
) -> Bool {
  baseline.reference.samples == first.playback.samples
    and baseline.reference.second == second.playback.samples
    and baseline.reference.frame_bytes == setup.format.frame_bytes()
    and baseline.is_slow == both_fell_behind(first, second, setup)
}

pub spec fn both_fell_behind(first: Recording, second: Recording, setup: Setup) -> Bool {
  margin = due_by(setup.format, setup.period)
  fell_behind(first.playback.buffer, margin) and fell_behind(second.playback.buffer, margin)
}
