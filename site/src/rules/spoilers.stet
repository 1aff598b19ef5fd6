// Losing bids whose mere presence decides who wins. A group is a list of their positions.
import ./bid { Bid, Price }
import ./ranking { is_first, position_before_removal, winner }
import ./rulebook
import ./scoring { Scheme }

part proofs/spoilers

// If the bids at `losers` hadn't been sent, the one at `instead` would have won.
pub data Spoiler { losers: List<Int>, instead: Int }

// The same bids, with the group sitting out.
pub fn sat_out(bids: [Bid], group: [Int]) -> List<Bid> {
  claim result.size == bids.size
  claim every at in 0..bids.size {
    result[at] == if group.has(at) { Bid { ..bids[at], is_sitting_out: true } } else { bids[at] }
  }

  List.filled_by(bids.size, at => {
    Bid { ..bids[at], is_sitting_out: bids[at].is_sitting_out or group.has(at) }
  })
}

// Whether these bids all lose, and yet taking them away would change the winner.
pub spec fn decides(scheme: Scheme, bids: [Bid], group: [Int]) -> Bool {
  winner(scheme, bids) is some(first)
    and not group.has(first)
    and winner(scheme, sat_out(bids, group)) != first
}

spec fn is_in_order(group: [Int]) -> Bool {
  every later in 0..group.size {
    every earlier in 0..later { group[earlier] < group[later] }
  }
}

// Losers only matter by setting the lowest price. So there's no need to try every group, since the
// smallest one that decides is always all the valid bids below some price.
pub fn find_spoiler(scheme: Scheme, bids: [Bid]) -> Spoiler? {
  claim never panics
  claim terminates
  claim if result is some(found) {
    decides(scheme, bids, found.losers)
      and winner(scheme, sat_out(bids, found.losers)) == found.instead
      and not found.losers.is_empty()
      and is_in_order(found.losers)
      and every at in found.losers { 0 <= at < bids.size and rulebook.is_valid(scheme, bids[at]) }
  }

  losers = cheaper_than(scheme, bids, try tipping_price(scheme, bids))
  instead = winner(scheme, sat_out(bids, losers)) else panic("the winner is still there")
  Spoiler { losers, instead }
}

fn cheaper_than(scheme: Scheme, bids: [Bid], price: Price) -> List<Int> {
  claim is_in_order(result)
  claim every at: Int {
    result.has(at) == (0 <= at < bids.size and scheme.admits(bids[at]) and bids[at].price < price)
  }

  var group = List<Int>()
  for at, bid in bids {
    if bid.price < price and scheme.admits(bid) { group.push(at) }
  }

  group
}

spec fn tips_at(scheme: Scheme, bids: [Bid], price: Price) -> Bool {
  is_offered = any bid in bids { scheme.admits(bid) and bid.price == price }
  is_offered and decides(scheme, bids, cheaper_than(scheme, bids, price))
}

// How far the lowest price has to rise, as the cheapest losers go, before the winner changes.
fn tipping_price(scheme: Scheme, bids: [Bid]) -> Price? {
  claim if result is some(price) { tips_at(scheme, bids, price) }
  claim every price: Price {
    if tips_at(scheme, bids, price) { result is some(least) and least <= price }
  }

  first = try winner(scheme, bids)
  tipping = bids.filter(it => {
    scheme.admits(it)
      and it.price <= bids[first].price
      and winner(scheme, sat_out(bids, cheaper_than(scheme, bids, it.price))) != first
  })

  tipping.map(it => it.price).min()
}

// There's an all-clear only if no group decides. Any that does includes the one that's found, so
// no other is as small.
pub proof fn the_smallest_group_is_found(scheme: Scheme, bids: [Bid], group: [Int]) {
  require decides(scheme, bids, group)
  claim find_spoiler(scheme, bids) is some(found)
    and found.losers.size <= group.size
    and every at in found.losers { group.has(at) }

  its_cheapest_bids_decide_too(scheme, bids, group)
  found = find_spoiler(scheme, bids) else return
  pigeonhole(found.losers, at => at, group)
}

// The warning blames the group for setting the lowest price, and offers a fixed budget as the
// cure. Both are always right.
pub proof fn a_spoiler_sets_the_lowest_price(scheme: Scheme, bids: [Bid], group: [Int]) {
  require decides(scheme, bids, group)
  claim scheme.method == :lowest_bid
  claim scheme.lowest_price(sat_out(bids, group)) != scheme.lowest_price(bids)
  claim any at in 0..bids.size {
    group.has(at) and scheme.admits(bids[at]) and bids[at].price == scheme.lowest_price(bids)
  }

  first = winner(scheme, bids) else return
  fewer_rivals_keep_it_first(scheme, bids, sat_out(bids, group), first)
}

// Having a group sit out is the same as its bids never being sent. `kept` lists the others.
pub proof fn sitting_out_is_like_never_bidding(
  scheme: Scheme,
  bids: [Bid],
  group: [Int],
  kept: [Int],
  rest: [Bid],
) {
  require every at: Int { kept.has(at) == (0 <= at < bids.size and not group.has(at)) }
  require is_in_order(kept) and rest.size == kept.size
  require every at in 0..rest.size { bids.get(kept[at]) == rest[at] }
  claim winner(scheme, sat_out(bids, group)) == winner(scheme, rest).map(at => kept[at])

  seated = sat_out(bids, group)
  prove scheme.lowest_price(rest) == scheme.lowest_price(seated)
  first = winner(scheme, rest) else return
  prove is_first(scheme, rest, first)
  prove seated[kept[first]] == rest[first]
  prove every other in 0..bids.size {
    if other != kept[first] and scheme.admits(seated[other]) {
      ranking.outranks(scheme, seated, kept[first], other)
    }
  } by {
    if kept.find(other) is some(at) and at != first {
      prove seated[other] == rest[at] and (first < at) == (kept[first] < other)
      prove ranking.outranks(scheme, rest, first, at)
    }
  }

  prove is_first(scheme, seated, kept[first])
}

// A bid that's ruled out neither causes a warning, nor hides one, nor is named in one.
pub proof fn a_failed_bid_changes_no_warning(
  scheme: Scheme,
  bids: [Bid],
  failed: Int,
  rest: [Bid],
) {
  require 0 <= failed < bids.size and not rulebook.is_compliant(scheme, bids[failed])
  require rest == bids.without(failed)

  spec shown = find_spoiler(scheme, bids)
  spec otherwise = find_spoiler(scheme, rest)
  claim shown?.instead == otherwise.map(it => position_before_removal(it.instead, failed))
  claim if shown is some(named) and otherwise is some(same) {
    not named.losers.has(failed) and every at in 0..rest.size {
      same.losers.has(at) == named.losers.has(position_before_removal(at, failed))
    }
  }

  if tipping_price(scheme, bids) is some(price) {
    an_excluded_bid_tips_nothing(scheme, bids, failed, rest, price)
  }

  if tipping_price(scheme, rest) is some(price) {
    an_excluded_bid_tips_nothing(scheme, bids, failed, rest, price)
  }

  prove tipping_price(scheme, bids) == tipping_price(scheme, rest)
}
