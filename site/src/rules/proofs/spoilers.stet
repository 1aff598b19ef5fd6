part of spoilers

proof fn either_may_be_taken_away_first(
  scheme: Scheme,
  bids: [Bid],
  excluded: Int,
  rest: [Bid],
  loser: Int,
) {
  require 0 <= excluded < bids.size and not scheme.admits(bids[excluded])
  require rest == bids.without(excluded) and 0 <= loser < rest.size

  spec was_at = if loser < excluded { loser } else { loser + 1 }
  claim winner_without(scheme, bids, was_at)
    == position_before_removal(winner_without(scheme, rest, loser), excluded)

  ranking.an_excluded_bid_changes_nothing(
    scheme,
    bids.without(was_at),
    if loser < excluded { excluded - 1 } else { excluded },
    rest.without(loser),
  )
}
