// The scoring weights, and how the others give way when one of them moves.
import json { Json }
import ./bid { Quality }

part saves/weights

// A criterion's id, under which its weight, lock, name, minimum and marks are kept, so that none of
// them shifts when another criterion goes. She may replace the sample's with six of her own.
pub type Criterion = price | cleaning | fleet | jobs | own_1 | own_2 | own_3 | own_4 | own_5 | own_6

const criterion_ids = 10
pub const max_qualities = 6

pub type Percent = Int where 0 <= it <= 100

// One percentage for each id, in the order of Criterion.
type Percents = [Percent; criterion_ids]

pub type Weights {
  // The quality criteria that her tender has, in its order.
  pub readonly qualities: List<Quality>,
  percents: Percents,
  locks: [Bool; criterion_ids],
  // While one weight is moved again and again, as it is in a drag, the others keep the proportions
  // that they had when it began. Otherwise rounding would wear them away, and 100% would erase
  // them.
  moving: Criterion?,
  proportions: Percents,
}
  claim total(@percents) == 100
  claim 1 <= @qualities.size <= max_qualities
  // allow(slow-guard): There are at most six.
  claim every later in 0..@qualities.size {
    every earlier in 0..later { @qualities[earlier] != @qualities[later] }
  }
  // An id that isn't in use has no weight and no lock.
  claim every quality in Quality.all {
    at = Int(quality.criterion)
    @qualities.has(quality) or (@percents[at] == 0 and not @locks[at])
  }

fn with_unused_ids<T: Copy>(sample: [T; 4], unused: T) -> [T; criterion_ids] {
  [sample[0], sample[1], sample[2], sample[3], unused, unused, unused, unused, unused, unused]
}

fn total(percents: Percents) -> Int {
  percents[0]
    + percents[1]
    + percents[2]
    + percents[3]
    + percents[4]
    + percents[5]
    + percents[6]
    + percents[7]
    + percents[8]
    + percents[9]
}

// Weights for the sample's criteria.
pub fn Weights.new(price: Percent, cleaning: Percent, fleet: Percent, jobs: Percent) -> Weights {
  require price + cleaning + fleet + jobs == 100
  claim result.percent(:price) == price and result.percent(:cleaning) == cleaning
  claim result.percent(:fleet) == fleet and result.percent(:jobs) == jobs
  claim every criterion: Criterion { not result.is_locked(criterion) }

  percents: Percents = with_unused_ids([price, cleaning, fleet, jobs], 0)
  Weights {
    qualities: [:cleaning, :fleet, :jobs],
    percents,
    locks: [false; criterion_ids],
    moving: none,
    proportions: percents,
  }
}

// All the criteria that her tender has, in its order.
pub fn Weights.criteria(self) -> List<Criterion> {
  claim every criterion: Criterion { result.has(criterion) == @has(criterion) }
  claim result.size == 1 + @qualities.size and result[0] == :price
  claim every at in 1..result.size { result[at] == @qualities[at - 1].criterion }

  [Criterion.price] + @qualities.map(it => it.criterion)
}

pub fn Weights.has(self, criterion: Criterion) -> Bool {
  criterion == :price or @qualities.any(it => it.criterion == criterion)
}

pub fn Weights.percent(self, criterion: Criterion) -> Percent { @percents[Int(criterion)] }

pub proof fn weights_make_the_whole(weights: Weights) {
  claim weights.criteria().sum(criterion => weights.percent(criterion)) == 100
  claim weights.qualities.sum(it => weights.percent(it.criterion)) == 100 - weights.percent(:price)

  each_is_counted_once(weights, weights.qualities)
}

proof fn each_is_counted_once(weights: Weights, listed: [Quality]) {
  require listed.all_distinct(it => it)
  claim listed.sum(it => weights.percent(it.criterion))
    == Quality.all.sum(it => if listed.has(it) { weights.percent(it.criterion) } else { 0 })

  last = listed.last() else return
  rest = listed[..listed.size - 1]
  each_is_counted_once(weights, rest)
  prove listed == rest + [last] and not rest.has(last)
  prove every it: Quality { listed.has(it) == (it == last or rest.has(it)) }
}

pub fn Weights.is_locked(self, criterion: Criterion) -> Bool { @locks[Int(criterion)] }

pub fn Weights.toggle_lock(edit self, criterion: Criterion) {
  require @has(criterion)
  claim every other: Criterion { @percent(other) == old @percent(other) }
  claim every other: Criterion {
    (@is_locked(other) != old @is_locked(other)) == (other == criterion)
  }

  @locks[Int(criterion)] = not @is_locked(criterion)
  @moving = none
}

// The same weights and locks, with no memory of which was being moved.
pub fn Weights.at_rest(self) -> Weights { Weights { ..self, moving: none, proportions: @percents } }

// What the unlocked weights have between them, which is the most that any of them can take.
pub fn Weights.unlocked_total(self) -> Percent {
  claim result == 100 - Criterion.all.sum(it => if @is_locked(it) { @percent(it) } else { 0 })

  100 - total(@locked_percents())
}

fn Weights.is_free(self, criterion: Criterion) -> Bool {
  @has(criterion) and not @is_locked(criterion)
}

// The last unlocked weight can't move either, since no other could make up the difference.
pub fn Weights.can_move(self, criterion: Criterion) -> Bool {
  spec has_partner = any other: Criterion { other != criterion and @is_free(other) }
  claim result == (has_partner and @is_free(criterion))

  @is_free(criterion) and @criteria().any(other => @gives_way(other, criterion))
}

fn Weights.gives_way(self, other: Criterion, moved: Criterion) -> Bool {
  other != moved and not @is_locked(other)
}

// Sets a weight as near to `wanted` as the locks allow. The other unlocked ones share what's left.
pub fn Weights.moved(self, criterion: Criterion, wanted: Percent) -> Weights {
  claim never panics
  claim terminates
  claim result.qualities == @qualities
  claim every other: Criterion { result.is_locked(other) == @is_locked(other) }
  claim every other: Criterion {
    if @is_locked(other) { result.percent(other) == @percent(other) }
  }

  claim if @can_move(criterion) {
    result.percent(criterion) == min(wanted, @unlocked_total())
  } else {
    result == self
  }

  if not @can_move(criterion) { return self }
  proportions = if @moving == criterion { @proportions } else { @percents }
  var given = @locked_percents()
  given[Int(criterion)] = min(wanted, @unlocked_total())
  sharers = @criteria().filter(other => @gives_way(other, criterion))
  percents = share_the_rest(given, sharers, proportions)
  Weights { ..copy self, percents, moving: criterion, proportions }
}

// Sets them all at once, in the tender's order.
pub fn Weights.set_all(edit self, listed: [Percent]) {
  proved require listed.size == @criteria().size and listed.sum(it => Int(it)) == 100
  claim every at, criterion in @criteria() { @percent(criterion) == listed[at] }
  claim @qualities == old @qualities
  claim every it: Criterion { @is_locked(it) == old @is_locked(it) }

  // The next move starts from these values, unless they're the ones in use.
  spec was = old self
  spec is_in_use = every at, criterion in was.criteria() { was.percent(criterion) == listed[at] }
  claim if is_in_use { identical(self, old self) } else { self == @at_rest() }

  var percents: Percents = [0; criterion_ids]
  criteria = @criteria()
  for at, criterion in criteria {
    invariant total(percents) == listed[..at].sum(it => Int(it))
    invariant every place, it in criteria {
      percents[Int(it)] == if place < at { listed[place] } else { 0 }
    }

    invariant every it: Criterion { criteria.has(it) or percents[Int(it)] == 0 }

    percents[Int(criterion)] = listed[at]
  }

  if percents == @percents { return }
  self = Weights { ..self, percents, moving: none, proportions: percents }
}

// The new criterion goes last, unlocked, at 0%.
pub fn Weights.add(edit self, quality: Quality) {
  proved require @qualities.size < max_qualities and not @qualities.has(quality)
  claim @qualities == old @qualities + [quality]
  claim @percent(quality.criterion) == 0 and not @is_locked(quality.criterion)
  claim every it: Criterion {
    @percent(it) == old @percent(it) and @is_locked(it) == old @is_locked(it)
  }

  @qualities.push(quality)
  @proportions[Int(quality.criterion)] = 0

  // Weights that all began at nothing take turns, and the new one would be owed some.
  if @moving is some(moved)
      and not @criteria().any(it => @gives_way(it, moved) and @proportions[Int(it)] > 0) {
    @moving = none
  }
}

// Its weight is shared out just as moving it to 0% would.
pub fn Weights.without(self, quality: Quality) -> Weights {
  proved require @qualities.size > 1
    and @qualities.has(quality)
    and not @is_locked(quality.criterion)
  proved require @percent(quality.criterion) == 0 or @can_move(quality.criterion)
  claim result.qualities == @qualities.filter(it => it != quality)
  claim every it: Criterion {
    result.percent(it) == @moved(quality.criterion, 0).percent(it)
      and result.is_locked(it) == @is_locked(it)
  }

  emptied = @moved(quality.criterion, 0).at_rest()
  Weights { ..emptied, qualities: @qualities.filter(it => it != quality) }
}

// Whether the locks hold all the criteria of `fresh`, at less than 100% between them.
pub fn Weights.would_fall_short(self, fresh: Weights) -> Bool {
  Criterion.all.any(it => @percent(it) > 0 and not fresh.has(it))
    and fresh.criteria().all(it => @is_locked(it))
}

// Takes the criteria of `fresh`. The locked weights stay, and the others share what's left in its
// proportions.
pub fn Weights.reset_to(self, fresh: Weights) -> Weights {
  proved require every it: Criterion { fresh.has(it) or not @is_locked(it) }
  proved require not @would_fall_short(fresh)
  claim never panics
  claim terminates
  claim result.qualities == fresh.qualities
  claim every criterion: Criterion {
    result.is_locked(criterion) == @is_locked(criterion)
      and if @is_locked(criterion) { result.percent(criterion) == @percent(criterion) }
  }

  sharers = fresh.criteria().filter(it => not @is_locked(it))
  prove every it: Criterion { sharers.has(it) == (fresh.has(it) and not @is_locked(it)) }
  prove if sharers.is_empty() {
    every it: Criterion { @is_locked(it) or @percent(it) == 0 }
  }

  percents = share_the_rest(@locked_percents(), sharers, fresh.percents)
  Weights {
    qualities: fresh.qualities,
    percents,
    locks: @locks,
    moving: none,
    proportions: percents,
  }
}

fn Weights.locked_percents(self) -> Percents {
  claim every at in 0..criterion_ids {
    result[at] == if @locks[at] { @percents[at] } else { 0 }
  }

  var locked: Percents = [0; criterion_ids]
  for at in 0..criterion_ids {
    if @locks[at] { locked[at] = @percents[at] }
  }

  locked
}

fn share_the_rest(given: Percents, sharers: [Criterion], proportions: Percents) -> Percents {
  proved require total(given) == 100 or (total(given) < 100 and not sharers.is_empty())
  claim total(result) == 100
  claim every other: Criterion {
    sharers.has(other) or result[Int(other)] == given[Int(other)]
  }

  var percents = given
  while total(percents) < 100 {
    decreases 100 - total(percents)

    percents[Int(next_in_line(sharers, proportions, percents))] += 1
  }

  percents
}

// Points are handed out one at a time by the Sainte-Laguë method, as seats are in an election.
// Unlike rounding, that never makes one weight step backwards while the rest are growing. Weights
// that all began at nothing take turns.
fn next_in_line(sharers: [Criterion], proportions: Percents, given: Percents) -> Criterion {
  require not sharers.is_empty()
  claim sharers.has(result)

  sharers.max_by(sharer => {
    (proportion, points) = (proportions[Int(sharer)], given[Int(sharer)])
    (proportion * 1_000_000 / (2 * points + 1), -points)
  }) else panic("there's always a sharer")
}
