import random { Rng }

// Any weights that could be saved. Too few generated ones add up for tests to take them as
// parameters.
pub fn draw_weights(edit rng: Rng, most_qualities: Int = max_qualities) -> Weights {
  var qualities: List<Quality> = Quality.all
  rng.shuffle(edit qualities)
  qualities.truncate(1 + rng.below(most_qualities))
  criteria = [Criterion.price] + qualities.map(it => it.criterion)

  // Coarse cuts give many ties and zeros.
  step = [1, 1, 10, 50][rng.below(4)]
  cuts = ([0, 100] + qualities.map(_ => step * rng.below(100 / step + 1))).sorted()
  var percents: Percents = [0; criterion_ids], proportions: Percents = [0; criterion_ids]
  var locks = [false; criterion_ids]
  for at, criterion in criteria {
    percents[Int(criterion)] = cuts[at + 1] - cuts[at]
    proportions[Int(criterion)] = step * rng.below(100 / step + 1)
    locks[Int(criterion)] = rng.chance(0.25)
  }

  Weights { qualities, percents, locks, moving: criteria.get(rng.below(10)), proportions }
}

// The weights in her tender's order.
pub fn shown(weights: Weights) -> List<Int> {
  weights.criteria().map(criterion => Int(weights.percent(criterion)))
}

const start = Weights(40, 30, 20, 10)

test "the other weights give way in proportion" {
  expect shown(start.moved(:price, 70)) == [70, 15, 10, 5]
  expect shown(start.moved(:jobs, 55)) == [20, 15, 10, 55]
  expect shown(start.moved(:price, 41)) == [41, 29, 20, 10]
}

test "a locked weight stays put, and limits the others" {
  var weights = start
  weights.toggle_lock(:cleaning)
  expect shown(weights.moved(:price, 55)) == [55, 30, 10, 5]
  expect shown(weights.moved(:price, 100)) == [70, 30, 0, 0]
  expect weights.moved(:cleaning, 5) == weights
}

test "the last unlocked weight can't move" {
  var weights = start
  for criterion in [Criterion.cleaning, :fleet, :jobs] { weights.toggle_lock(criterion) }
  expect not weights.can_move(:price)
  expect weights.moved(:price, 10) == weights
}

test "a drag to the end and back leaves the weights as they were" {
  var weights = start
  for percent in 40..=100 { weights = weights.moved(:price, percent) }
  for percent in reverse 40..=100 { weights = weights.moved(:price, percent) }
  expect shown(weights) == [40, 30, 20, 10]
}

test "weights that are all at nothing share evenly" {
  expect shown(Weights(100, 0, 0, 0).moved(:price, 70)) == [70, 10, 10, 10]
}

test "a weight at nothing stays there while another can give way" {
  expect shown(Weights(60, 40, 0, 0).moved(:price, 10)) == [10, 90, 0, 0]
}

type Step = move(Criterion, Percent) | toggle(Criterion)

test "raising a weight never raises another" (seed: u32, steps: List<Step>, to: Percent) {
  var rng = random.new(seed)
  var weights = each(start, draw_weights(edit rng).at_rest())
  raised = weights.criteria()[rng.below(weights.criteria().size)]
  for step in steps {
    match step {
      :move(criterion, percent) => weights = weights.moved(criterion, percent)
      :toggle(criterion) => if weights.has(criterion) { weights.toggle_lock(criterion) }
    }
  }

  (lower, higher) = (weights.moved(raised, max(to - 1, 0)), weights.moved(raised, to))
  expect Criterion.all.all(
    other => other == raised or higher.percent(other) <= lower.percent(other)
  )
  expect shown(weights.moved(raised, weights.percent(raised))) == shown(weights)
}

test "each of up to three weights that give way is within a point of its exact share" (
  seed: u32,
  to: Percent,
) {
  var rng = random.new(seed)
  weights = draw_weights(edit rng, most_qualities: 3).at_rest()
  sent = weights.criteria()[rng.below(weights.criteria().size)]
  after = weights.moved(sent, to)
  others = weights.criteria().filter(it => it != sent and not weights.is_locked(it))
  (had, have) = (others.sum(it => weights.percent(it)), others.sum(it => after.percent(it)))
  for other in others {
    (part, whole) = if had == 0 { (1, others.size) } else { (weights.percent(other), had) }
    expect (after.percent(other) * whole - have * part).abs() < whole
  }
}

// With more than three, several small weights may round the same way, and a large one make up for
// it.
test "however many give way, no two would be nearer their proportion for passing a point" (
  seed: u32,
  to: Percent,
) {
  var rng = random.new(seed)
  weights = draw_weights(edit rng).at_rest()
  sent = weights.criteria()[rng.below(weights.criteria().size)]
  after = weights.moved(sent, to)
  others = weights.criteria().filter(it => it != sent and not weights.is_locked(it))
  for a in others {
    for b in others {
      (had, have) =
        (Int(weights.percent(a)) + weights.percent(b), Int(after.percent(a)) + after.percent(b))
      expect 2 * (after.percent(a) * had - have * weights.percent(a)).abs() <= had
    }
  }

  expect shown(weights.moved(sent, weights.percent(sent))) == shown(weights)
}

test "once a lock has changed, weights give way from where they are now" {
  var weights = start.moved(:price, 100)
  weights.toggle_lock(:cleaning)
  weights = weights.moved(:price, 70)
  weights.toggle_lock(:cleaning)
  expect shown(weights.moved(:price, 60)) == [60, 0, 20, 20]
}

test "with nothing locked, a reset gives exactly the fresh weights" (seed: u32) {
  var rng = random.new(seed)
  (was, fresh) = (draw_weights(edit rng), draw_weights(edit rng))
  expect shown(Weights { ..was, locks: [false; criterion_ids] }.reset_to(fresh)) == shown(fresh)
}

test "adding a criterion leaves the others their proportions" {
  var weights = start.moved(:price, 100)
  weights.add(:own_1)
  expect shown(weights.moved(:price, 40)) == [40, 30, 20, 10, 0]
}

test "a new criterion isn't owed the turns that the others have had" {
  var weights = Weights(100, 0, 0, 0).moved(:price, 70)
  weights.add(:own_1)
  expect shown(weights.moved(:price, 70)) == [70, 10, 10, 10, 0]
}
