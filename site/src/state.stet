// The rehearsal that's on the screen, and every way to change it.
import ./rules/samples
import ./rules/weights { Criterion, Percent }

pub var current = samples.opening
pub live outcomes = @current.outcomes()

pub fn move_weight(criterion: Criterion, percent: Percent) {
  @current.scheme.weights = @current.scheme.weights.moved(criterion, percent)
}

pub fn toggle_lock(criterion: Criterion) { @current.scheme.weights.toggle_lock(criterion) }
