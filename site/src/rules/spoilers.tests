import ./samples

test "the cheap firm hands the win to the polished one" {
  // Without Penny Sweep, Brook scores 43.5 + 40, and Gleam 52.5 + 29.9.
  expect find_spoiler(samples.scheme, samples.bids) == Spoiler { losers: [0], instead: 2 }
  expect find_spoiler(samples.scheme, samples.bids.reversed())
    == Spoiler { losers: [3], instead: 1 }
}

test "there's no spoiler once the winner is far enough ahead" {
  scheme = Scheme { ..samples.scheme, weights: samples.scheme.weights.moved(:price, 20) }
  expect find_spoiler(scheme, samples.bids) is none
}

test "it takes three bids to have a spoiler" {
  expect find_spoiler(samples.scheme, samples.bids[..each(0..3)]) is none
}
