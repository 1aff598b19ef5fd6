// The highest price at which a bid would come first, if every other bid stayed as it is.
import ./bid { Bid, Price, max_price }
import ./ranking { is_first, place, standing, winner }
import ./rulebook
import ./scoring { Scheme }

part proofs/winning_price

pub fn repriced(bids: [Bid], at: Int, price: Price) -> List<Bid> {
  require 0 <= at < bids.size
  claim result == bids.with_item_at(at, Bid { ..bids[at], price })

  var changed: List<Bid> = bids
  changed[at].price = price
  changed
}

pub spec fn wins_at(scheme: Scheme, bids: [Bid], at: Int, price: Price) -> Bool {
  require 0 <= at < bids.size

  winner(scheme, bids.with_item_at(at, Bid { ..bids[at], price })) == at
}

// This searches with the real ranking, since a new lowest price changes the rivals' scores too.
pub fn winning_price(scheme: Scheme, bids: [Bid], at: Int) -> Price? {
  require 0 <= at < bids.size

  // The bid wins at that price and at every lower one, and loses at every higher one.
  claim if result is some(highest) {
    every price: Price { wins_at(scheme, bids, at, price) == (price <= highest) }
  } else {
    every price: Price { not wins_at(scheme, bids, at, price) }
  }

  var winning = 0, losing = max_price + 1
  while losing - winning > 1 {
    invariant winning == 0 or wins_at(scheme, bids, at, winning)
    invariant losing > max_price or not wins_at(scheme, bids, at, losing)

    price = (winning + losing) / 2
    if place(scheme, repriced(bids, at, price), at) == 1 { winning = price } else { losing = price }
  }

  prove every price: Price { wins_at(scheme, bids, at, price) == (price <= winning) } by {
    if price <= winning {
      a_price_cut_never_loses(scheme, bids, at, winning, price)
    } else {
      // If this price won, then so would `losing`, which is no higher.
      a_price_cut_never_loses(scheme, bids, at, price, losing)
    }
  }

  Price.of(winning)
}
