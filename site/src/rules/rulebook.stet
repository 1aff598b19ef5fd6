// The rules that the buyer publishes, written a second time for claims to check the code against.
// Nothing here may call the code that scores or ranks, or one slip would change both.
import ./bid { Bid, Quality, Requirement }
import ./ranking { Standing }
import ./scoring { Scheme, Score }
import ./weights { Criterion }

pub spec fn is_below_minimum(scheme: Scheme, bid: Bid, quality: Quality) -> Bool {
  scheme.minimums[Int(quality)] is some(least) and bid.marks[Int(quality)] < least
}

pub spec fn meets_requirements(scheme: Scheme, bid: Bid) -> Bool {
  every it in scheme.requirements { bid.requirements_met[Int(it)] }
}

pub spec fn is_compliant(scheme: Scheme, bid: Bid) -> Bool {
  meets_requirements(scheme, bid)
    and every quality in scheme.weights.qualities { not is_below_minimum(scheme, bid, quality) }
}

pub spec fn is_first_unmet(scheme: Scheme, bid: Bid, unmet: Requirement) -> Bool {
  listed = scheme.requirements
  not bid.requirements_met[Int(unmet)] and any at in 0..listed.size {
    listed[at] == unmet and every earlier in 0..at { bid.requirements_met[Int(listed[earlier])] }
  }
}

pub spec fn is_first_missed(scheme: Scheme, bid: Bid, missed: Quality) -> Bool {
  listed = scheme.weights.qualities
  is_below_minimum(scheme, bid, missed) and any at in 0..listed.size {
    listed[at] == missed
      and every earlier in 0..at { not is_below_minimum(scheme, bid, listed[earlier]) }
  }
}

pub spec fn is_valid(scheme: Scheme, bid: Bid) -> Bool {
  is_affordable = scheme.method == :lowest_bid or bid.price <= scheme.budget
  is_compliant(scheme, bid) and is_affordable and not bid.is_sitting_out
}

pub spec fn is_lowest_valid_price(scheme: Scheme, bids: [Bid], price: Int) -> Bool {
  is_offered = any bid in bids { is_valid(scheme, bid) and bid.price == price }
  is_undercut = any bid in bids { is_valid(scheme, bid) and bid.price < price }
  is_offered and not is_undercut
}

// Each earns its weight × its mark ÷ 10 in points, which is its weight × its mark in tenths.
pub spec fn tenths_for(scheme: Scheme, bid: Bid, quality: Quality) -> Int {
  scheme.weights.percent(quality.criterion) * bid.marks[Int(quality)]
}

pub spec fn tenths_for_quality(scheme: Scheme, bid: Bid) -> Int {
  opaque

  scheme.weights.qualities.sum(it => tenths_for(scheme, bid, it))
}

// Price earns its weight × lowest ÷ price, or its weight × (budget − price) ÷ budget. Each formula
// is multiplied out, so that it's exact.
pub spec fn is_score(scheme: Scheme, bid: Bid, lowest: Int, score: Score) -> Bool {
  from_price = score.numerator - tenths_for_quality(scheme, bid) * score.denominator
  in_full = 10 * scheme.weights.percent(:price) * score.denominator
  match scheme.method {
    :lowest_bid => from_price * bid.price == in_full * lowest
    :fixed_budget => from_price * scheme.budget == in_full * (scheme.budget - bid.price)
  }
}

// A half rounds up.
pub spec fn rounds_to(score: Score, tenths: Int) -> Bool {
  (2 * tenths - 1) * score.denominator <= 2 * score.numerator < (2 * tenths + 1) * score.denominator
}

// The parts that a card shows add up to the score that it shows.
pub spec fn is_breakdown(
  scheme: Scheme,
  bid: Bid,
  score: Score,
  tenths: Map<Criterion, Int>,
) -> Bool {
  has_each_quality = every it in scheme.weights.qualities {
    tenths.get(it.criterion) == tenths_for(scheme, bid, it)
  }

  has_each_quality
    and tenths.get(:price) is some(from_price)
    and 0 <= from_price <= 10 * scheme.weights.percent(:price)
    and rounds_to(score, from_price + tenths_for_quality(scheme, bid))
}

// The higher score is ahead. Equal scores go to the cheaper bid, and then to the one listed first.
pub spec fn is_ahead(own: Standing, rival: Standing) -> Bool {
  lead =
    own.score.numerator * rival.score.denominator - rival.score.numerator * own.score.denominator
  lead > 0
    or (lead == 0 and own.price < rival.price)
    or (lead == 0 and own.price == rival.price and own.position < rival.position)
}

// Whether a bid with one more mark, at `dearer`, beats one at `price` that's otherwise alike. The
// mark has to earn more than the higher price loses. `dearer` may be more than the page would take.
pub spec fn is_mark_worth(scheme: Scheme, quality: Quality, price: Int, dearer: Int) -> Bool {
  from_mark = scheme.weights.percent(quality.criterion)
  lost = 10 * scheme.weights.percent(:price) * (dearer - price)
  match scheme.method {
    :lowest_bid => from_mark * dearer > lost
    :fixed_budget => from_mark * scheme.budget > lost and dearer <= scheme.budget
  }
}
