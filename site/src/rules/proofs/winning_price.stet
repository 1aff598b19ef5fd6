part of winning_price

proof fn entries_rank_as_bids_do(
  scheme: Scheme,
  bids: [Bid],
  entries: [Entry],
  at: Int,
  price: Price,
  lowest_rival: Price,
) {
  require 0 <= at < bids.size and scheme.admits(Bid { ..bids[at], price: 1 })
  require entries.size == bids.size
    and every other in 0..bids.size { entries[other] == entry(scheme, bids[other]) }
  require lowest_rival
    == scheme.lowest_price(bids.with_item_at(at, Bid { ..bids[at], price: max_price }))

  spec lowest = min(price, lowest_rival)
  claim wins_at(scheme, bids, at, price)
    == (scheme.can_afford(price) and beats_the_rest(scheme, entries, at, price, lowest))

  tried = bids.with_item_at(at, Bid { ..bids[at], price })
  prove wins_at(scheme, bids, at, price) == is_first(scheme, tried, at)
  if not scheme.can_afford(price) { return }

  // The lowest price is the one that's tried, unless a rival undercuts it.
  prove scheme.lowest_price(tried) == lowest
  prove standing(scheme, tried[at], at, lowest)
    == Entry { ..entries[at], price }.standing(scheme, at, lowest)
  prove every other in 0..bids.size {
    if other != at {
      standing(scheme, tried[other], other, lowest)
          == entries[other].standing(scheme, other, lowest)
        and scheme.admits(tried[other]) == entries[other].is_admitted
    }
  }
}

// A winner that cuts its price still wins, which is why a binary search finds the winning price.
proof fn a_price_cut_never_loses(scheme: Scheme, bids: [Bid], at: Int, high: Price, low: Price) {
  require 0 <= at < bids.size and low <= high
  claim if wins_at(scheme, bids, at, high) { wins_at(scheme, bids, at, low) }

  before = bids.with_item_at(at, Bid { ..bids[at], price: high })
  after = bids.with_item_at(at, Bid { ..bids[at], price: low })
  if not is_first(scheme, before, at) { return }

  was_lowest = scheme.lowest_price(before)
  lowest = scheme.lowest_price(after)

  // The lowest price only changes if the new one undercuts it.
  prove lowest == min(was_lowest, low)
  prove every other in 0..bids.size {
    if other != at and scheme.admits(after[other]) {
      standing(scheme, after[at], at, lowest).beats(standing(scheme, after[other], other, lowest))
    }
  } by {
    if other != at and scheme.admits(after[other]) {
      (own_before, own_after) =
        (scheme.score(before[at], was_lowest), scheme.score(after[at], lowest))
      (rival_before, rival_after) =
        (scheme.score(before[other], was_lowest), scheme.score(after[other], lowest))
      own_score_never_falls(scheme, before[at], after[at], was_lowest, lowest)
      rival_score_never_rises(scheme, bids[other], was_lowest, lowest)

      // So the lead carries through, from its own new score to the rival's.
      ranking.scores_are_ordered(own_after, own_before, rival_before)
      ranking.scores_are_ordered(own_after, rival_before, rival_after)
    }
  }
}

proof fn own_score_never_falls(
  scheme: Scheme,
  before: Bid,
  after: Bid,
  was_lowest: Price,
  lowest: Price,
) {
  require after.marks == before.marks and after.price <= before.price
  require was_lowest <= before.price and lowest == min(was_lowest, after.price)
  claim not scheme.score(before, was_lowest).exceeds(scheme.score(after, lowest))

  scoring.a_cut_earns_no_less(
    scheme,
    scheme.quality_tenths(after),
    before.price,
    after.price,
    was_lowest,
  )
}

proof fn rival_score_never_rises(scheme: Scheme, rival: Bid, was_lowest: Price, lowest: Price) {
  require lowest <= was_lowest
  claim not scheme.score(rival, lowest).exceeds(scheme.score(rival, was_lowest))
}

pub proof fn a_failed_bid_changes_no_winning_price(
  scheme: Scheme,
  bids: [Bid],
  failed: Int,
  rest: [Bid],
  at: Int,
) {
  require 0 <= failed < bids.size and not rulebook.is_compliant(scheme, bids[failed])
  require rest == bids.without(failed) and 0 <= at < rest.size

  spec was_at = position_before_removal(at, failed)
  claim winning_price(scheme, rest, at) == winning_price(scheme, bids, was_at)

  prove every price: Price {
    wins_at(scheme, rest, at, price) == wins_at(scheme, bids, was_at, price)
  } by {
    ranking.an_excluded_bid_changes_nothing(
      scheme,
      bids.with_item_at(was_at, Bid { ..bids[was_at], price }),
      failed,
      rest.with_item_at(at, Bid { ..rest[at], price }),
    )
  }
}
