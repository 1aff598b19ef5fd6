part of spoilers

// That's so as long as the scores stay as they were.
proof fn fewer_rivals_keep_it_first(scheme: Scheme, more: [Bid], fewer: [Bid], first: Int) {
  require fewer.size == more.size and 0 <= first < more.size and scheme.admits(fewer[first])
  require every at in 0..more.size {
    if scheme.admits(fewer[at]) { fewer[at] == more[at] }
  }

  spec has_same_scores =
    scheme.method == :fixed_budget or scheme.lowest_price(fewer) == scheme.lowest_price(more)
  claim if has_same_scores and is_first(scheme, more, first) { is_first(scheme, fewer, first) }
}

// Bringing back the members that don't undercut the rest changes no score, so whoever had
// overtaken the winner is still ahead of it.
proof fn its_cheapest_bids_decide_too(scheme: Scheme, bids: [Bid], group: [Int]) {
  require decides(scheme, bids, group)

  spec lowest = scheme.lowest_price(sat_out(bids, group))
  claim tips_at(scheme, bids, lowest)
  claim every at in cheaper_than(scheme, bids, lowest) { group.has(at) }

  first = winner(scheme, bids) else return
  fewer = sat_out(bids, group)
  more = sat_out(bids, cheaper_than(scheme, bids, lowest))
  fewer_rivals_keep_it_first(scheme, more, fewer, first)
}

proof fn an_excluded_bid_tips_nothing(
  scheme: Scheme,
  bids: [Bid],
  excluded: Int,
  rest: [Bid],
  price: Price,
) {
  require 0 <= excluded < bids.size and not scheme.admits(bids[excluded])
  require rest == bids.without(excluded)

  spec with_it = sat_out(bids, cheaper_than(scheme, bids, price))
  spec without_it = sat_out(rest, cheaper_than(scheme, rest, price))
  claim winner(scheme, with_it)
    == winner(scheme, without_it).map(at => position_before_removal(at, excluded))
  claim tips_at(scheme, bids, price) == tips_at(scheme, rest, price)

  ranking.an_excluded_bid_changes_nothing(scheme, bids, excluded, rest)
  ranking.an_excluded_bid_changes_nothing(scheme, with_it, excluded, without_it)
}
