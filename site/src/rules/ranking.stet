// Who comes first. Bids are known by their positions in the list.
import ./bid { Bid, Price, Quality }
import ./rulebook
import ./scoring { Scheme, Score }

part proofs/ranking

// All that decides a bid's place.
pub data Standing { score: Score, price: Price, position: Int }

// The tie rule: equal scores go to the cheaper bid, and then to the one that's listed first.
pub fn Standing.beats(self, other: Standing) -> Bool {
  claim result == rulebook.is_ahead(self, other)

  if @score.exceeds(other.score) { return true }
  if other.score.exceeds(@score) { return false }
  if @price != other.price { @price < other.price } else { @position < other.position }
}

pub fn standing(scheme: Scheme, bid: Bid, position: Int, lowest: Price) -> Standing {
  Standing { score: scheme.score(bid, lowest), price: bid.price, position }
}

// What it means to win: the bid is admitted, and it beats every other admitted bid.
pub spec fn is_first(scheme: Scheme, bids: [Bid], at: Int) -> Bool {
  lowest = scheme.lowest_price(bids)
  0 <= at < bids.size and scheme.admits(bids[at]) and every other in 0..bids.size {
    if other != at and scheme.admits(bids[other]) {
      standing(scheme, bids[at], at, lowest).beats(standing(scheme, bids[other], other, lowest))
    }
  }
}

// Whether the bid at `other` is admitted, and beats the one at `at`.
pub spec fn outranks(scheme: Scheme, bids: [Bid], other: Int, at: Int) -> Bool {
  lowest = scheme.lowest_price(bids)
  0 <= other < bids.size
    and 0 <= at < bids.size
    and scheme.admits(bids[other])
    and standing(scheme, bids[other], other, lowest).beats(standing(scheme, bids[at], at, lowest))
}

// A bid's place, counting from 1, or none if it isn't admitted.
pub fn place(scheme: Scheme, bids: [Bid], at: Int) -> Int? {
  require 0 <= at < bids.size
  claim (result is none) == not scheme.admits(bids[at])
  claim (result == 1) == is_first(scheme, bids, at)
  claim if result is some(number) {
    number == 1 + range_list(0, bids.size).count(other => outranks(scheme, bids, other, at))
  }

  if not scheme.admits(bids[at]) { return none }
  lowest = scheme.lowest_price(bids)
  own = standing(scheme, bids[at], at, lowest)
  var ahead = 0
  for other, rival in bids {
    if other == at or not scheme.admits(rival) { continue }
    if not own.beats(standing(scheme, rival, other, lowest)) { ahead += 1 }
  }

  ahead + 1
}

pub fn winner(scheme: Scheme, bids: [Bid]) -> Int? {
  claim every at in 0..bids.size { (result == at) == is_first(scheme, bids, at) }
  claim (result is none) == every bid in bids { not scheme.admits(bid) }

  // No admitted bid has a higher score than the winner.
  claim if result is some(at) {
    lowest = scheme.lowest_price(bids)
    0 <= at < bids.size and every bid in bids {
      if scheme.admits(bid) {
        not scheme.score(bid, lowest).exceeds(scheme.score(bids[at], lowest))
      }
    }
  }

  // A bid that fails a mandatory requirement, or is below a minimum mark, never wins.
  claim if result is some(at) {
    0 <= at < bids.size and rulebook.is_compliant(scheme, bids[at])
  }

  for at in 0..bids.size {
    if place(scheme, bids, at) == 1 { return at }
  }

  proof some_bid_is_first(scheme, bids)
  none
}

// So no two bids share a place.
pub proof fn places_follow_the_standings(scheme: Scheme, bids: [Bid], a: Int, b: Int) {
  require 0 <= a < bids.size and 0 <= b < bids.size and a != b
  claim if place(scheme, bids, a) is some(own) and place(scheme, bids, b) is some(rival) {
    own != rival and (own < rival) == outranks(scheme, bids, a, b)
  }

  if not scheme.admits(bids[a]) or not scheme.admits(bids[b]) { return }
  if outranks(scheme, bids, a, b) {
    more_outrank_the_lower(scheme, bids, a, b, bids.size)
  } else {
    more_outrank_the_lower(scheme, bids, b, a, bids.size)
  }
}

// A firm is never placed behind one that charges more and is better at nothing.
pub proof fn a_bargain_is_never_placed_lower(scheme: Scheme, bids: [Bid], cheap: Int, dear: Int) {
  require 0 <= cheap < bids.size and 0 <= dear < bids.size
  require bids[cheap].price < bids[dear].price
  require every quality in scheme.weights.qualities {
    bids[cheap].mark(quality) >= bids[dear].mark(quality)
  }

  claim if place(scheme, bids, cheap) is some(own) and place(scheme, bids, dear) is some(rival) {
    own < rival
  }

  lowest = scheme.lowest_price(bids)
  if scheme.score(bids[dear], lowest).exceeds(scheme.score(bids[cheap], lowest)) {
    only_quality_makes_up_for_price(scheme, bids[dear], bids[cheap], lowest)
  }

  places_follow_the_standings(scheme, bids, cheap, dear)
}

// The council never pays more for nothing: a cheaper valid bid is always worse at something.
pub proof fn a_dearer_winner_is_better_at_something(
  scheme: Scheme,
  bids: [Bid],
  at: Int,
  other: Int,
) {
  require winner(scheme, bids) == at and 0 <= other < bids.size
  require scheme.admits(bids[other]) and bids[other].price < bids[at].price
  claim any quality in scheme.weights.qualities {
    bids[at].mark(quality) > bids[other].mark(quality)
  }

  prove is_first(scheme, bids, at)

  only_quality_makes_up_for_price(scheme, bids[at], bids[other], scheme.lowest_price(bids))
}

// Where a bid stood in the list before the one at `removed` was taken out.
pub spec fn position_before_removal(at: Int, removed: Int) -> Int {
  if at < removed { at } else { at + 1 }
}
