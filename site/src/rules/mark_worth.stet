// What the weights would pay for one mark.
import ./bid { Bid, Price, Quality }
import ./ranking { standing }
import ./rulebook { is_mark_worth }
import ./scoring { Scheme }

// The most that a bid could add to `price`, and still beat one there that's alike but for one mark.
// It's none if there's no limit. The total may be far more than any price that the page would take.
pub fn extra_for_one_mark(scheme: Scheme, price: Price, quality: Quality) -> Int? {
  require scheme.method == :lowest_bid or price <= scheme.budget
  claim never panics
  claim if result is some(extra) { extra >= 0 }
  claim every dearer: Int {
    if dearer > price {
      is_too_dear = result is some(extra) and dearer > price + extra
      is_mark_worth(scheme, quality, price, dearer) == not is_too_dear
    }
  }

  // Both are in tenths of a point.
  one_mark: Int = scheme.weights.percent(quality.criterion)
  all_of_price = 10 * scheme.weights.percent(:price)
  if one_mark == 0 { return 0 }

  // A tie would go to the cheaper bid, so each sum stops just short of one.
  match scheme.method {
    :lowest_bid if one_mark >= all_of_price => none
    :lowest_bid => (one_mark * price - 1) / (all_of_price - one_mark)
    :fixed_budget if all_of_price == 0 => scheme.budget - price
    :fixed_budget => min(scheme.budget - price, (one_mark * scheme.budget - 1) / all_of_price)
  }
}

// The rulebook's test of a mark's worth agrees with the real ranking, whatever the other marks are.
pub proof fn a_mark_is_worth_what_it_wins(
  scheme: Scheme,
  quality: Quality,
  plain: Bid,
  better: Bid,
) {
  require scheme.admits(plain) and scheme.admits(better) and better.price > plain.price
  require scheme.weights.qualities.has(quality)
  require every other in scheme.weights.qualities {
    better.mark(other) == plain.mark(other) + if other == quality { 1 } else { 0 }
  }

  spec wins =
    standing(scheme, better, 0, plain.price).beats(standing(scheme, plain, 1, plain.price))
  claim wins == is_mark_worth(scheme, quality, plain.price, better.price)

  one_mark = scheme.weights.percent(quality.criterion)
  prove scheme.quality_tenths(better) == scheme.quality_tenths(plain) + one_mark

  // The lead is the rulebook's margin, times a denominator.
  (ours, theirs) = (scheme.score(better, plain.price), scheme.score(plain, plain.price))
  lead = ours.numerator * theirs.denominator - theirs.numerator * ours.denominator
  lost = 10 * scheme.weights.percent(:price) * (better.price - plain.price)
  margin = one_mark * ours.denominator - lost
  prove lead == margin * theirs.denominator
  prove (lead > 0) == (margin > 0)
}
