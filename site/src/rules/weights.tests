fn shown(weights: Weights) -> List<Int> {
  Criterion.all.map(criterion => Int(weights.percent(criterion)))
}

const start = Weights(40, 30, 20, 10)

test "the other weights give way in proportion" {
  expect shown(start.moved(:price, 70)) == [70, 15, 10, 5]
  expect shown(start.moved(:jobs, 55)) == [20, 15, 10, 55]
  expect shown(start.moved(:price, 41)) == [41, 29, 20, 10]
}

test "a locked weight stays put, and limits the others" {
  var weights = start
  weights.toggle_lock(:cleaning)
  expect shown(weights.moved(:price, 55)) == [55, 30, 10, 5]
  expect shown(weights.moved(:price, 100)) == [70, 30, 0, 0]
  expect weights.moved(:cleaning, 5) == weights
}

test "the last unlocked weight can't move" {
  var weights = start
  for criterion in [Criterion.cleaning, :fleet, :jobs] { weights.toggle_lock(criterion) }
  expect not weights.can_move(:price)
  expect weights.moved(:price, 10) == weights
}

test "a drag to the end and back leaves the weights as they were" {
  var weights = start
  for percent in 40..=100 { weights = weights.moved(:price, percent) }
  for percent in reverse 40..=100 { weights = weights.moved(:price, percent) }
  expect shown(weights) == [40, 30, 20, 10]
}

test "weights that are all at nothing share evenly" {
  expect shown(Weights(100, 0, 0, 0).moved(:price, 70)) == [70, 10, 10, 10]
}

test "a weight at nothing stays there while another can give way" {
  expect shown(Weights(60, 40, 0, 0).moved(:price, 10)) == [10, 90, 0, 0]
}

type Step = move(Criterion, Percent) | toggle(Criterion)

test "raising a weight never raises another" (steps: List<Step>, raised: Criterion, to: Percent) {
  var weights = start
  for step in steps {
    match step {
      :move(criterion, percent) => weights = weights.moved(criterion, percent)
      :toggle(criterion) => weights.toggle_lock(criterion)
    }
  }

  (lower, higher) = (weights.moved(raised, max(to - 1, 0)), weights.moved(raised, to))
  expect Criterion.all.all(
    other => other == raised or higher.percent(other) <= lower.percent(other)
  )
  expect shown(weights.moved(raised, weights.percent(raised))) == shown(weights)
}

test "each weight that gives way is within a point of its exact share" (
  any_weights: Weights,
  sent: Criterion,
  to: Percent,
) {
  weights = Weights { ..any_weights, moving: none }
  after = weights.moved(sent, to)
  others = Criterion.all.filter(it => it != sent and not weights.is_locked(it))
  (had, have) = (others.sum(it => weights.percent(it)), others.sum(it => after.percent(it)))
  for other in others {
    (part, whole) = if had == 0 { (1, others.size) } else { (weights.percent(other), had) }
    expect (after.percent(other) * whole - have * part).abs() < whole
  }
}

test "once a lock has changed, weights give way from where they are now" {
  var weights = start.moved(:price, 100)
  weights.toggle_lock(:cleaning)
  weights = weights.moved(:price, 70)
  weights.toggle_lock(:cleaning)
  expect shown(weights.moved(:price, 60)) == [60, 0, 20, 20]
}

test "with nothing locked, a reset gives exactly the fresh weights" (was: Weights, fresh: Weights) {
  expect shown(Weights { ..was, locks: [false; 4] }.reset_to(fresh)) == shown(fresh)
}
