part of rehearsal

proof fn price_earns_no_more_than_its_weight(scheme: Scheme, bid: Bid, lowest: Price) {
  spec from_price = scheme.score(bid, lowest).rounded_tenths() - scheme.quality_tenths(bid)
  claim if lowest <= bid.price { 0 <= from_price <= 10 * scheme.weights.percent(:price) }

  if lowest > bid.price { return }
  score = scheme.score(bid, lowest)
  least = scheme.quality_tenths(bid)
  rounding_stays_between(score, least, least + 10 * scheme.weights.percent(:price))
}

proof fn rounding_stays_between(score: Score, least: Int, most: Int) {
  require least * score.denominator <= score.numerator <= most * score.denominator
  claim least <= score.rounded_tenths() <= most
}

proof fn one_card_is_unchanged(all: Rehearsal, failed: Int, rest: Rehearsal, at: Int) {
  require 0 <= failed < all.bids.size and not rulebook.is_compliant(all.bids[failed])
  require rest.scheme == all.scheme and rest.bids == all.bids.without(failed)
  require 0 <= at < rest.bids.size

  spec was_at = if at < failed { at } else { at + 1 }
  claim rest.outcome(at) == all.outcome(was_at)

  ranking.an_excluded_bid_changes_nothing(all.scheme, all.bids, failed, rest.bids)
  ranking.an_excluded_bid_changes_no_place(all.scheme, all.bids, failed, rest.bids, at)
  a_failed_bid_changes_no_winning_price(all.scheme, all.bids, failed, rest.bids, at)
  prove rest.bids[at] == all.bids[was_at]
  (parts, was) = (rest.breakdown(rest.bids[at]), all.breakdown(rest.bids[at]))
  prove rest.scheme.score_among(rest.bids, rest.bids[at])
    == all.scheme.score_among(all.bids, rest.bids[at])
  prove every criterion: Criterion { parts.get(criterion) == was.get(criterion) }
  prove parts == was
}
