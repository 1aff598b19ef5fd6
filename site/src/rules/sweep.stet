// What would happen at each place that the price slider could be moved to.
import ./bid { Bid }
import ./ranking { winner }
import ./scoring { Scheme }
import ./spoilers { find_spoiler }
import ./weights { Percent }

// The scheme that the buyer would get by moving the price slider, or pressing a strip.
pub spec fn at_price_weight(scheme: Scheme, percent: Percent) -> Scheme {
  Scheme { ..scheme, weights: scheme.weights.moved(:price, percent) }
}

// Whether the locks let the price slider come to rest there.
pub spec fn is_reachable(scheme: Scheme, percent: Percent) -> Bool {
  scheme.weights.moved(:price, percent).percent(:price) == percent
}

// The scheme at every price weight that the locks allow, from the lowest up.
pub fn reachable(scheme: Scheme) -> List<Scheme> {
  claim every moved in result {
    moved == at_price_weight(scheme, moved.weights.percent(:price))
  }

  claim every percent: Percent {
    if is_reachable(scheme, percent) { result.has(at_price_weight(scheme, percent)) }
  }

  if not scheme.weights.can_move(:price) { return [scheme] }
  List.filled_by(scheme.weights.unlocked_total() + 1, percent => {
    Scheme { ..scheme, weights: scheme.weights.moved(:price, percent) }
  })
}

// A run of price weights, including both ends, over which one bid plays the same part.
pub data Stretch { key from: Percent, to: Percent, bid: Int }

pub fn Stretch.middle(self) -> Percent { (@from + @to) / 2 }

spec fn covers(found: [Stretch], percent: Percent) -> Bool {
  any stretch in found { stretch.from <= percent <= stretch.to }
}

pub fn winning_stretches(scheme: Scheme, bids: [Bid]) -> List<Stretch> {
  claim every stretch in result {
    every percent: Percent {
      if stretch.from <= percent <= stretch.to {
        winner(at_price_weight(scheme, percent), bids) == stretch.bid
      }
    }
  }

  claim every percent: Percent {
    has_winner = winner(at_price_weight(scheme, percent), bids) is not none
    if is_reachable(scheme, percent) and has_winner { covers(result, percent) }
  }

  stretches(scheme, moved => winner(moved, bids))
}

// The group that decides may change from one weight to the next, but its cheapest bid never does.
fn cheapest_spoiler(scheme: Scheme, bids: [Bid]) -> Int? {
  found = try find_spoiler(scheme, bids)
  found.losers.min_by(at => bids[at].price)
}

pub fn spoiling_stretches(scheme: Scheme, bids: [Bid]) -> List<Stretch> {
  claim every stretch in result {
    every percent: Percent {
      if stretch.from <= percent <= stretch.to {
        find_spoiler(at_price_weight(scheme, percent), bids) is some(found)
          and found.losers.has(stretch.bid)
      }
    }
  }

  claim every percent: Percent {
    is_spoiled = find_spoiler(at_price_weight(scheme, percent), bids) is not none
    if is_reachable(scheme, percent) and is_spoiled { covers(result, percent) }
  }

  stretches(scheme, moved => cheapest_spoiler(moved, bids))
}

fn stretches(scheme: Scheme, pick_bid: fn(Scheme) -> Int?) -> List<Stretch> {
  claim every stretch in result {
    every within: Percent {
      if stretch.from <= within <= stretch.to {
        pick_bid(at_price_weight(scheme, within)) == stretch.bid
      }
    }
  }

  claim every percent: Percent {
    is_picked = pick_bid(at_price_weight(scheme, percent)) is not none
    if is_reachable(scheme, percent) and is_picked { covers(result, percent) }
  }

  var found = List<Stretch>()
  schemes = reachable(scheme)
  for done, moved in schemes {
    // A stretch only grows by the very next weight, so it never covers one that wasn't tried.
    invariant every stretch in found {
      every within: Percent {
        if stretch.from <= within <= stretch.to {
          pick_bid(at_price_weight(scheme, within)) == stretch.bid
        }
      }
    }

    invariant every stretch in found { stretch.from <= stretch.to }
    invariant every earlier in schemes[..done] {
      if pick_bid(earlier) is not none { covers(found, earlier.weights.percent(:price)) }
    }

    bid = pick_bid(moved) else continue
    percent = moved.weights.percent(:price)
    if found.last() is some(last) and last.bid == bid and last.to == percent - 1 {
      found[found.size - 1].to = percent
    } else {
      found.push(Stretch { from: percent, to: percent, bid })
    }
  }

  found
}
