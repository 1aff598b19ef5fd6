// The scoring weights, and how the others give way when one of them moves.
import json { Json }

pub type Criterion = price | cleaning | fleet | jobs

pub type Percent = Int where 0 <= it <= 100

// One percentage for each criterion, in the order of their table.
type Percents = [Percent; 4]

pub type Weights {
  percents: Percents,
  locks: [Bool; 4],
  // While one weight is moved again and again, as it is in a drag, the others keep the proportions
  // that they had when it began. Otherwise rounding would wear them away, and 100% would erase
  // them.
  moving: Criterion?,
  proportions: Percents,
}
  claim total(@percents) == 100

pub Weights is Json

fn total(percents: Percents) -> Int { percents[0] + percents[1] + percents[2] + percents[3] }

pub fn Weights.new(price: Percent, cleaning: Percent, fleet: Percent, jobs: Percent) -> Weights {
  require price + cleaning + fleet + jobs == 100
  claim result.percent(:price) == price and result.percent(:cleaning) == cleaning
  claim result.percent(:fleet) == fleet and result.percent(:jobs) == jobs
  claim every criterion: Criterion { not result.is_locked(criterion) }

  percents: Percents = [price, cleaning, fleet, jobs]
  Weights { percents, locks: [false; 4], moving: none, proportions: percents }
}

pub fn Weights.percent(self, criterion: Criterion) -> Percent { @percents[Int(criterion)] }

pub proof fn weights_make_the_whole(weights: Weights) {
  claim Criterion.all.sum(criterion => weights.percent(criterion)) == 100
}

pub fn Weights.is_locked(self, criterion: Criterion) -> Bool { @locks[Int(criterion)] }

pub fn Weights.toggle_lock(edit self, criterion: Criterion) {
  claim every other: Criterion { @percent(other) == old @percent(other) }
  claim every other: Criterion {
    (@is_locked(other) != old @is_locked(other)) == (other == criterion)
  }

  @locks[Int(criterion)] = not @is_locked(criterion)
  @moving = none
}

// The same weights and locks, with no memory of which was being moved.
pub fn Weights.at_rest(self) -> Weights { Weights { ..self, moving: none, proportions: @percents } }

// What the unlocked weights have between them, which is the most that any of them can take.
pub fn Weights.unlocked_total(self) -> Percent {
  claim result == 100 - Criterion.all.sum(it => if @is_locked(it) { @percent(it) } else { 0 })

  @unlocked(:price) + @unlocked(:cleaning) + @unlocked(:fleet) + @unlocked(:jobs)
}

fn Weights.unlocked(self, criterion: Criterion) -> Percent {
  if @is_locked(criterion) { 0 } else { @percent(criterion) }
}

// The last unlocked weight can't move either, since no other could make up the difference.
pub fn Weights.can_move(self, criterion: Criterion) -> Bool {
  spec has_partner = any other: Criterion { other != criterion and not @is_locked(other) }
  claim result == (has_partner and not @is_locked(criterion))

  not @is_locked(criterion) and Criterion.all.any(other => @gives_way(other, criterion))
}

fn Weights.gives_way(self, other: Criterion, moved: Criterion) -> Bool {
  other != moved and not @is_locked(other)
}

// Sets a weight as near to `wanted` as the locks allow. The other unlocked ones share what's left.
pub fn Weights.moved(self, criterion: Criterion, wanted: Percent) -> Weights {
  claim never panics
  claim terminates
  claim every other: Criterion { result.is_locked(other) == @is_locked(other) }
  claim every other: Criterion {
    if @is_locked(other) { result.percent(other) == @percent(other) }
  }

  claim if @can_move(criterion) {
    result.percent(criterion) == min(wanted, @unlocked_total())
  } else {
    result == self
  }

  if not @can_move(criterion) { return self }
  proportions = if @moving == criterion { @proportions } else { @percents }
  var given = @locked_percents()
  given[Int(criterion)] = min(wanted, @unlocked_total())
  sharers = Criterion.all.filter(other => @gives_way(other, criterion))
  percents = share_the_rest(given, sharers, proportions)
  Weights { percents, locks: @locks, moving: criterion, proportions }
}

// The locked weights stay, and the others share what's left in the proportions of `fresh`.
pub fn Weights.reset_to(self, fresh: Weights) -> Weights {
  claim never panics
  claim terminates
  claim every criterion: Criterion {
    result.is_locked(criterion) == @is_locked(criterion)
      and if @is_locked(criterion) { result.percent(criterion) == @percent(criterion) }
  }

  sharers = Criterion.all.filter(it => not @is_locked(it))
  percents = share_the_rest(@locked_percents(), sharers, fresh.percents)
  Weights { percents, locks: @locks, moving: none, proportions: percents }
}

fn Weights.locked_percents(self) -> Percents {
  [@locked(:price), @locked(:cleaning), @locked(:fleet), @locked(:jobs)]
}

fn Weights.locked(self, criterion: Criterion) -> Percent {
  if @is_locked(criterion) { @percent(criterion) } else { 0 }
}

fn share_the_rest(given: Percents, sharers: [Criterion], proportions: Percents) -> Percents {
  require total(given) == 100 or (total(given) < 100 and not sharers.is_empty())
  claim total(result) == 100
  claim every other: Criterion {
    sharers.has(other) or result[Int(other)] == given[Int(other)]
  }

  var percents = given
  while total(percents) < 100 {
    decreases 100 - total(percents)

    percents[Int(next_in_line(sharers, proportions, percents))] += 1
  }

  percents
}

// Points are handed out one at a time by the Sainte-Laguë method, as seats are in an election.
// Unlike rounding, that never makes one weight step backwards while the rest are growing. Weights
// that all began at nothing take turns.
fn next_in_line(sharers: [Criterion], proportions: Percents, given: Percents) -> Criterion {
  require not sharers.is_empty()
  claim sharers.has(result)

  sharers.max_by(sharer => {
    (proportion, points) = (proportions[Int(sharer)], given[Int(sharer)])
    (proportion * 1_000_000 / (2 * points + 1), -points)
  }) else panic("there's always a sharer")
}
