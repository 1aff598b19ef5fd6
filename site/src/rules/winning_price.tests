import ./samples
import ./weights { Weights }

fn winning_prices(scheme: Scheme, bids: [Bid]) -> List<Price?> {
  List.filled_by(bids.size, at => winning_price(scheme, bids, at))
}

test "against the lowest bid" {
  // Penny Sweep is stuck on 61 points, and has to drag Gleam down to that: 8.5 ÷ 40 × £1,150,000.
  // Gleam needs 40 × 640,000 ÷ price > 29.767 − 9, and Brook needs it to be over 22.261 + 9.
  expect winning_prices(samples.scheme, samples.bids) == [244_375, 1_232_698, 818_915, none]
}

test "against a budget, where an exact tie counts only for the cheaper bid" {
  // A point costs £30,000. Brook has 22.5 more for quality than Penny Sweep, and 9 fewer than
  // Gleam.
  scheme = Scheme { ..samples.scheme, method: :fixed_budget }
  expect winning_prices(scheme, samples.bids) == [185_000, 1_129_999, 880_000, none]
}

test "when price counts for little, one bid wins at any price and the rest at none" {
  scheme = Scheme { ..samples.scheme, weights: Weights(4, 48, 24, 24) }
  expect winning_prices(scheme, samples.bids) == [none, max_price, none, none]
  capped = Scheme { ..scheme, method: :fixed_budget }
  expect winning_prices(capped, samples.bids) == [none, 1_200_000, none, none]
}

test "a bid that's over the budget can still win by coming under it" {
  scheme = Scheme { ..samples.scheme, method: :fixed_budget, budget: 1_000_000 }
  expect winning_price(scheme, samples.bids, 1) == 1_000_000
}
