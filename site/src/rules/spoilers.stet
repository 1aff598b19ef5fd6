// Losing bids whose mere presence decides who wins.
import ./bid { Bid }
import ./ranking { is_first, position_before_removal, winner }
import ./rulebook
import ./scoring { Scheme }

part proofs/spoilers

// If the losing bid at `loser` hadn't been sent, the one at `instead` would have won.
pub data Spoiler { loser: Int, instead: Int }

pub fn winner_without(scheme: Scheme, bids: [Bid], removed: Int) -> Int? {
  require 0 <= removed < bids.size
  claim result == position_before_removal(winner(scheme, bids.without(removed)), removed)

  var rest: List<Bid> = bids
  _ = rest.remove(removed)
  at = try winner(scheme, rest)
  if at < removed { at } else { at + 1 }
}

pub spec fn is_spoiler(scheme: Scheme, bids: [Bid], spoiler: Spoiler) -> Bool {
  first = winner(scheme, bids)
  0 <= spoiler.loser < bids.size
    and first != spoiler.loser
    and first != spoiler.instead
    and winner_without(scheme, bids, spoiler.loser) == spoiler.instead
}

pub fn find_spoilers(scheme: Scheme, bids: [Bid]) -> List<Spoiler> {
  claim never panics
  claim terminates
  claim every spoiler: Spoiler { result.has(spoiler) == is_spoiler(scheme, bids, spoiler) }

  first = winner(scheme, bids)
  var found = List<Spoiler>()
  for loser in 0..bids.size {
    invariant every spoiler in found { is_spoiler(scheme, bids, spoiler) }
    invariant every spoiler: Spoiler {
      if spoiler.loser < loser and is_spoiler(scheme, bids, spoiler) { found.has(spoiler) }
    }

    if first == loser { continue }
    instead = winner_without(scheme, bids, loser) else continue
    if first != instead { found.push(Spoiler { loser, instead }) }
  }

  found
}

// The same bids, with those at the group's positions sitting out.
pub fn sat_out(bids: [Bid], group: [Int]) -> List<Bid> {
  List.filled_by(bids.size, at => {
    Bid { ..bids[at], is_sitting_out: bids[at].is_sitting_out or group.has(at) }
  })
}

// Whether these bids all lose, and yet taking them away would change the winner.
pub spec fn decides(scheme: Scheme, bids: [Bid], group: [Int]) -> Bool {
  winner(scheme, bids) is some(first)
    and not group.has(first)
    and winner(scheme, sat_out(bids, group)) != first
}

pub proof fn an_all_clear_is_true(scheme: Scheme, bids: [Bid], group: [Int]) {
  claim if find_spoilers(scheme, bids).is_empty() { not decides(scheme, bids, group) }
}

// The warning blames the spoiler for setting the lowest price, and offers a fixed budget as the
// cure. Both are always right.
pub proof fn a_spoiler_sets_the_lowest_price(scheme: Scheme, bids: [Bid], spoiler: Spoiler) {
  require is_spoiler(scheme, bids, spoiler)
  claim scheme.method == :lowest_bid
  claim scheme.admits(bids[spoiler.loser])
  claim bids[spoiler.loser].price == scheme.lowest_price(bids)
  claim scheme.lowest_price(bids.without(spoiler.loser)) != scheme.lowest_price(bids)

  rest = bids.without(spoiler.loser)
  first = winner(scheme, bids) else return
  if scheme.method == :fixed_budget or scheme.lowest_price(rest) == scheme.lowest_price(bids) {
    prove is_first(scheme, bids, first)
    prove is_first(scheme, rest, if first < spoiler.loser { first } else { first - 1 })
  }
}

// So one warning is always enough.
pub proof fn there_is_at_most_one_spoiler(scheme: Scheme, bids: [Bid], a: Spoiler, b: Spoiler) {
  require is_spoiler(scheme, bids, a) and is_spoiler(scheme, bids, b)
  claim a == b

  a_spoiler_sets_the_lowest_price(scheme, bids, a)
  a_spoiler_sets_the_lowest_price(scheme, bids, b)
}

// A bid that fails a requirement neither causes a warning, nor hides one, nor is named in one.
pub proof fn a_failed_bid_changes_no_warning(
  scheme: Scheme,
  bids: [Bid],
  failed: Int,
  rest: [Bid],
) {
  require 0 <= failed < bids.size and not rulebook.is_compliant(bids[failed])
  require rest == bids.without(failed)

  spec shown = find_spoilers(scheme, bids).first()
  spec otherwise = find_spoilers(scheme, rest).first()
  claim shown?.loser == position_before_removal(otherwise?.loser, failed)
  claim shown?.instead == position_before_removal(otherwise?.instead, failed)

  ranking.an_excluded_bid_changes_nothing(scheme, bids, failed, rest)
  if otherwise is some(spoiler) {
    either_may_be_taken_away_first(scheme, bids, failed, rest, spoiler.loser)
    same = Spoiler {
      loser: if spoiler.loser < failed { spoiler.loser } else { spoiler.loser + 1 },
      instead: if spoiler.instead < failed { spoiler.instead } else { spoiler.instead + 1 },
    }

    prove is_spoiler(scheme, bids, same)
    if shown is some(found) { there_is_at_most_one_spoiler(scheme, bids, found, same) }
  } else if shown is some(spoiler) {
    a_spoiler_sets_the_lowest_price(scheme, bids, spoiler)
    loser = if spoiler.loser < failed { spoiler.loser } else { spoiler.loser - 1 }
    either_may_be_taken_away_first(scheme, bids, failed, rest, loser)
    instead = winner_without(scheme, rest, loser) else return
    prove find_spoilers(scheme, rest).has(Spoiler { loser, instead })
  }
}
