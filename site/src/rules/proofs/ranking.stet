part of ranking

pub proof fn scores_are_ordered(a: Score, b: Score, c: Score) {
  require not b.exceeds(a) and not c.exceeds(b)
  claim not c.exceeds(a)
  claim if a.exceeds(b) or b.exceeds(c) { a.exceeds(c) }
}

proof fn beating_is_transitive(a: Standing, b: Standing, c: Standing) {
  require a.beats(b) and b.beats(c)
  claim a.beats(c)
}

// Whatever outranks the higher bid outranks the lower one, and so does the higher bid itself.
proof fn more_outrank_the_lower(scheme: Scheme, bids: [Bid], higher: Int, lower: Int, count: Int) {
  require 0 <= count <= bids.size and outranks(scheme, bids, higher, lower)
  claim range_list(0, count).count(other => outranks(scheme, bids, other, lower))
    >= range_list(0, count).count(other => outranks(scheme, bids, other, higher))
      + Int(higher < count)

  if count == 0 { return }
  last = count - 1
  more_outrank_the_lower(scheme, bids, higher, lower, last)
  prove not outranks(scheme, bids, higher, higher)
  if outranks(scheme, bids, last, higher) {
    lowest = scheme.lowest_price(bids)
    beating_is_transitive(
      standing(scheme, bids[last], last, lowest),
      standing(scheme, bids[higher], higher, lowest),
      standing(scheme, bids[lower], lower, lowest),
    )
    prove outranks(scheme, bids, last, lower)
  }
}

// The best admitted bid among the first `count`, or -1 if there's none.
spec fn best_of(scheme: Scheme, bids: [Bid], lowest: Price, count: Int) -> Int {
  require 0 <= count <= bids.size
  claim -1 <= result < count
  claim if result >= 0 { scheme.admits(bids[result]) }
  claim every other in 0..count {
    if other != result and scheme.admits(bids[other]) {
      result >= 0
        and standing(scheme, bids[result], result, lowest)
          .beats(standing(scheme, bids[other], other, lowest))
    }
  }

  if count == 0 { return -1 }
  last = count - 1
  best = best_of(scheme, bids, lowest, last)
  if not scheme.admits(bids[last]) { return best }
  if best < 0 { return last }
  challenger = standing(scheme, bids[last], last, lowest)
  leader = standing(scheme, bids[best], best, lowest)
  if leader.beats(challenger) { return best }
  prove every other in 0..last {
    rival = standing(scheme, bids[other], other, lowest)
    if leader.beats(rival) { challenger.beats(rival) }
  } by {
    rival = standing(scheme, bids[other], other, lowest)
    if leader.beats(rival) { beating_is_transitive(challenger, leader, rival) }
  }

  last
}

proof fn some_bid_is_first(scheme: Scheme, bids: [Bid]) {
  claim if any bid in bids { scheme.admits(bid) } {
    any at in 0..bids.size { is_first(scheme, bids, at) }
  }

  best = best_of(scheme, bids, scheme.lowest_price(bids), bids.size)
  prove if best >= 0 { is_first(scheme, bids, best) }
}

pub proof fn an_excluded_bid_changes_nothing(
  scheme: Scheme,
  bids: [Bid],
  removed: Int,
  rest: [Bid],
) {
  require 0 <= removed < bids.size and not scheme.admits(bids[removed])
  require rest == bids.without(removed)
  claim scheme.lowest_price(rest) == scheme.lowest_price(bids)
  claim winner(scheme, bids) == winner(scheme, rest).map(at => position_before_removal(at, removed))

  // Whoever is first among the rest is still first, since every standing is as it was.
  prove scheme.lowest_price(rest) == scheme.lowest_price(bids)

  if winner(scheme, rest) is some(at) {
    prove is_first(scheme, rest, at)
    prove is_first(scheme, bids, position_before_removal(at, removed))
  }
}

pub proof fn an_excluded_bid_changes_no_place(
  scheme: Scheme,
  bids: [Bid],
  removed: Int,
  rest: [Bid],
  at: Int,
) {
  require 0 <= removed < bids.size and not scheme.admits(bids[removed])
  require rest == bids.without(removed) and 0 <= at < rest.size

  spec was_at = position_before_removal(at, removed)
  claim place(scheme, rest, at) == place(scheme, bids, was_at)

  as_many_outrank_it(scheme, bids, removed, rest, at, bids.size)
}

proof fn as_many_outrank_it(
  scheme: Scheme,
  bids: [Bid],
  removed: Int,
  rest: [Bid],
  at: Int,
  count: Int,
) {
  require 0 <= removed < bids.size and not scheme.admits(bids[removed])
  require rest == bids.without(removed) and 0 <= at < rest.size and 0 <= count <= bids.size
  require scheme.lowest_price(rest) == scheme.lowest_price(bids)

  spec was_at = position_before_removal(at, removed)
  spec kept = if count <= removed { count } else { count - 1 }
  claim range_list(0, count).count(other => outranks(scheme, bids, other, was_at))
    == range_list(0, kept).count(other => outranks(scheme, rest, other, at))

  if count == 0 { return }
  as_many_outrank_it(scheme, bids, removed, rest, at, count - 1)
  if count - 1 == removed {
    prove not outranks(scheme, bids, removed, was_at)
  } else {
    prove rest[kept - 1] == bids[count - 1] and rest[at] == bids[was_at]
    prove outranks(scheme, rest, kept - 1, at) == outranks(scheme, bids, count - 1, was_at)
  }
}

proof fn only_quality_makes_up_for_price(scheme: Scheme, dear: Bid, cheap: Bid, lowest: Price) {
  require cheap.price < dear.price
  require scheme.score(dear, lowest).exceeds(scheme.score(cheap, lowest))
  claim any quality in scheme.weights.qualities { dear.mark(quality) > cheap.mark(quality) }

  prove scheme.quality_tenths(dear) > scheme.quality_tenths(cheap)

  scoring.more_marks_earn_no_less(scheme, cheap, dear)
}
