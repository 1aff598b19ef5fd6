part of rehearsal

proof fn price_earns_no_more_than_its_weight(scheme: Scheme, bid: Bid, lowest: Price) {
  spec from_price = scheme.score(bid, lowest).rounded_tenths() - scheme.quality_tenths(bid)
  claim if lowest <= bid.price { 0 <= from_price <= 10 * scheme.weights.percent(:price) }
}

proof fn one_card_is_unchanged(all: Rehearsal, failed: Int, rest: Rehearsal, at: Int) {
  require 0 <= failed < all.bids.size and not rulebook.is_compliant(all.scheme, all.bids[failed])
  require rest.scheme == all.scheme
    and rest.names == all.names
    and rest.bids == all.bids.without(failed)
  require 0 <= at < rest.bids.size

  spec was_at = position_before_removal(at, failed)
  claim rest.outcome(at) == all.outcome(was_at)

  ranking.an_excluded_bid_changes_nothing(all.scheme, all.bids, failed, rest.bids)
  ranking.an_excluded_bid_changes_no_place(all.scheme, all.bids, failed, rest.bids, at)
  a_failed_bid_changes_no_winning_price(all.scheme, all.bids, failed, rest.bids, at)
  prove rest.scheme.score_among(rest.bids, rest.bids[at])
    == all.scheme.score_among(all.bids, rest.bids[at])
  prove identical(rest.scheme, all.scheme) and identical(rest.bids[at], all.bids[was_at])
  prove rest.missed(rest.bids[at]) == all.missed(rest.bids[at])
  one_score_has_one_breakdown(all, rest, rest.bids[at])
}

proof fn one_score_has_one_breakdown(all: Rehearsal, rest: Rehearsal, bid: Bid) {
  require identical(rest.scheme, all.scheme) and all.bids.has(bid) and rest.bids.has(bid)
  require rest.scheme.score_among(rest.bids, bid) == all.scheme.score_among(all.bids, bid)
  claim rest.breakdown(bid) == all.breakdown(bid)

  prove every it: Criterion { rest.breakdown(bid).get(it) == all.breakdown(bid).get(it) }
}
