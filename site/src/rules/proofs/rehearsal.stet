part of rehearsal

proof fn price_earns_no_more_than_its_weight(scheme: Scheme, bid: Bid, lowest: Price) {
  spec from_price = scheme.score(bid, lowest).rounded_tenths() - scheme.quality_tenths(bid)
  claim if lowest <= bid.price { 0 <= from_price <= 10 * scheme.weights.percent(:price) }

  if lowest > bid.price { return }
  score = scheme.score(bid, lowest)
  least = scheme.quality_tenths(bid)
  rounding_stays_between(score, least, least + 10 * scheme.weights.percent(:price))
}

proof fn rounding_stays_between(score: Score, least: Int, most: Int) {
  require least * score.denominator <= score.numerator <= most * score.denominator
  claim least <= score.rounded_tenths() <= most
}
