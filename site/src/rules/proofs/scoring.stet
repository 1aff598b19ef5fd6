part of scoring

proof fn quality_earns_no_more_than_its_weight(scheme: Scheme, bid: Bid) {
  spec listed = scheme.weights.qualities
  spec earned = listed.sum(it => Int(scheme.tenths_for(bid, it)))
  claim 0 <= earned <= 10 * (100 - scheme.weights.percent(:price))
  claim earned == rulebook.tenths_for_quality(scheme, bid)

  weights.weights_make_the_whole(scheme.weights)
  sum_same(
    listed,
    it => Int(scheme.tenths_for(bid, it)),
    it => rulebook.tenths_for(scheme, bid, it),
  )
}

pub proof fn more_marks_earn_no_less(scheme: Scheme, better: Bid, plain: Bid) {
  spec is_no_worse = every it in scheme.weights.qualities { better.mark(it) >= plain.mark(it) }
  claim if is_no_worse {
    scheme.quality_tenths(better) >= scheme.quality_tenths(plain)
  }

  if not is_no_worse { return }
  sum_le(
    scheme.weights.qualities,
    it => rulebook.tenths_for(scheme, plain, it),
    it => rulebook.tenths_for(scheme, better, it),
  )
}

pub proof fn a_cut_earns_no_less(
  scheme: Scheme,
  quality: Tenths,
  high: Price,
  low: Price,
  was_lowest: Price,
) {
  require low <= high and was_lowest <= high

  spec before = scheme.score_for(quality, high, was_lowest)
  spec after = scheme.score_for(quality, low, min(was_lowest, low))
  claim not before.exceeds(after)

  (was_share, was_whole) = scheme.price_share(high, was_lowest)
  (share, whole) = scheme.price_share(low, min(was_lowest, low))
  gain = share * was_whole - was_share * whole
  prove gain >= 0
}
