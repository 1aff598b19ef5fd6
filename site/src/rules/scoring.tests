import ./samples

fn scores(scheme: Scheme, bids: [Bid]) -> List<Int?> {
  bids.map(bid => scheme.score_among(bids, bid)?.rounded_tenths())
}

// Quality gives the three compliant firms 21, 52.5 and 43.5 points.
test "against the lowest bid, price earns its weight times lowest over own" {
  // 40 × 640 ÷ 1150 is 22.26, and 40 × 640 ÷ 860 is 29.77. The uninsured £480,000 doesn't count.
  expect scores(samples.scheme, samples.bids) == [610, 748, 733, none]
}

test "against a budget, price earns its weight times the share that's saved" {
  scheme = Scheme { ..samples.scheme, method: :fixed_budget }

  // 40 × 560 ÷ 1200 is 18.67, 40 × 50 ÷ 1200 is 1.67, and 40 × 340 ÷ 1200 is 11.33.
  expect scores(scheme, samples.bids) == [397, 542, 548, none]
}

test "a bid may cost the whole budget, but no more" {
  gleam = samples.bids[1]
  scheme = Scheme { ..samples.scheme, method: :fixed_budget, budget: 1_150_000 }
  expect scores(scheme, [gleam]) == [525]
  expect Scheme { ..scheme, budget: 1_149_999 }.exclusion(gleam) == :over_budget
  expect Scheme { ..samples.scheme, budget: 1 }.admits(gleam)
}
