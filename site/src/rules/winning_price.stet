// The highest price at which a bid would come first, if every other bid stayed as it is.
import ./bid { Bid, Price, max_price }
import ./ranking { Standing, is_first, position_before_removal, standing, winner }
import ./rulebook
import ./scoring { Scheme, Tenths }

part proofs/winning_price

pub fn repriced(bids: [Bid], at: Int, price: Price) -> List<Bid> {
  require 0 <= at < bids.size
  claim result == bids.with_item_at(at, Bid { ..bids[at], price })

  var changed: List<Bid> = bids
  changed[at].price = price
  changed
}

pub spec fn wins_at(scheme: Scheme, bids: [Bid], at: Int, price: Price) -> Bool {
  require 0 <= at < bids.size

  winner(scheme, bids.with_item_at(at, Bid { ..bids[at], price })) == at
}

// What the search needs of a bid. The chart tries some 20,000 prices at each step of a slider,
// which is too many to go through the marks and requirements again for each.
type Entry { is_admitted: Bool, quality: Tenths, price: Price }

fn entry(scheme: Scheme, bid: Bid) -> Entry {
  Entry { is_admitted: scheme.admits(bid), quality: scheme.quality_tenths(bid), price: bid.price }
}

fn Entry.standing(self, scheme: Scheme, position: Int, lowest: Price) -> Standing {
  Standing { score: scheme.score_for(@quality, @price, lowest), price: @price, position }
}

fn beats_the_rest(scheme: Scheme, entries: [Entry], at: Int, price: Price, lowest: Price) -> Bool {
  require 0 <= at < entries.size

  own = Entry { ..entries[at], price }.standing(scheme, at, lowest)
  for other, rival in entries {
    if other == at or not rival.is_admitted { continue }
    if not own.beats(rival.standing(scheme, other, lowest)) { return false }
  }

  true
}

// This searches with the real ranking, since a new lowest price changes the rivals' scores too.
pub fn winning_price(scheme: Scheme, bids: [Bid], at: Int) -> Price? {
  require 0 <= at < bids.size

  // The bid wins at that price and at every lower one, and loses at every higher one.
  claim if result is some(highest) {
    every price: Price { wins_at(scheme, bids, at, price) == (price <= highest) }
  } else {
    every price: Price { not wins_at(scheme, bids, at, price) }
  }

  if not scheme.admits(Bid { ..bids[at], price: 1 }) { return none }
  entries = bids.map(it => entry(scheme, it))
  lowest_rival = scheme.lowest_price(repriced(bids, at, max_price))
  var winning = 0, losing = max_price + 1
  while losing - winning > 1 {
    invariant winning == 0 or wins_at(scheme, bids, at, winning)
    invariant losing > max_price or not wins_at(scheme, bids, at, losing)

    price = (winning + losing) / 2
    proof entries_rank_as_bids_do(scheme, bids, entries, at, price, lowest_rival)
    wins = scheme.can_afford(price)
      and beats_the_rest(scheme, entries, at, price, min(price, lowest_rival))
    if wins { winning = price } else { losing = price }
  }

  prove every price: Price { wins_at(scheme, bids, at, price) == (price <= winning) } by {
    if price <= winning {
      a_price_cut_never_loses(scheme, bids, at, winning, price)
    } else {
      // If this price won, then so would `losing`, which is no higher.
      a_price_cut_never_loses(scheme, bids, at, price, losing)
    }
  }

  Price.of(winning)
}
