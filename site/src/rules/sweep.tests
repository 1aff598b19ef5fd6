// Compares what the strips and the chart are given with the slow model.
import random
import ../helpers/generators { draw_tender }
import ./curves { price_curves }
import ./model { Model }
import ./rehearsal { Rehearsal }
import ./weights { Weights }

fn cells(stretches: [Stretch]) -> List<(Int, Int)> {
  stretches.flat_map(it => List.filled_by(it.to - it.from + 1, step => (it.from + step, it.bid)))
}

// Each place where the price slider comes to rest, when it's sent everywhere from 0% to 100%.
fn slider_stops(weights: Weights) -> List<Int> {
  List.filled_by(101, it => it).filter(it => weights.moved(:price, it).percent(:price) == it)
}

test "the strips leave out no winner and no also-ran" (seed: u32) {
  var rng = random.new(seed)
  contest = draw_tender(edit rng)
  (scheme, weights) = (contest.scheme, contest.scheme.weights)
  var winners = List<(Int, Int)>(), also_rans = List<(Int, Int)>()
  for percent in slider_stops(weights) {
    moved = Scheme { ..scheme, weights: weights.moved(:price, percent) }
    model = Model(Rehearsal { ..contest, scheme: moved })
    if model.order().first() is some(at) { winners.push((percent, at)) }
    spoiler = model.spoiler() else continue
    also_rans.push((percent, spoiler.losers.sorted_by(at => contest.bids[at].price)[0]))
  }

  expect cells(winning_stretches(scheme, contest.bids)) == winners
  expect cells(spoiling_stretches(scheme, contest.bids)) == also_rans
}

test "the chart has a whole curve for each bid that could win" (seed: u32) {
  var rng = random.new(seed)
  contest = draw_tender(edit rng)
  (scheme, weights) = (contest.scheme, contest.scheme.weights)
  models = reachable(scheme).map(moved => Model(Rehearsal { ..contest, scheme: moved }))
  hopeful =
    List.filled_by(contest.bids.size, at => at).filter(at => models.any(it => it.wins_at(at, 1)))

  lines = price_curves(scheme, contest.bids)
  expect lines.map(it => it.position) == hopeful
  stops = slider_stops(weights)
  for line in lines { expect line.points.map(it => Int(it.percent)) == stops }
}

// The chart relies on this, to avoid working its curves out again as the slider moves.
test "a sweep is the same if it starts from 0%" (seed: u32) {
  var rng = random.new(seed)
  scheme = draw_tender(edit rng).scheme
  expect reachable(Scheme { ..scheme, weights: scheme.weights.moved(:price, 0) })
    == reachable(scheme)
}
