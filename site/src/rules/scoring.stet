// Which bids are scored, and what each one scores.
import json { Json }
import ./bid { Bid, Price, Quality, Requirement, max_price, quality_ids }
import ./rulebook
import ./weights { Weights }

part proofs/scoring

must not panic

// What a price is scored against.
pub table Method | label: Str {
  lowest_bid     | "Lowest bid"
  fixed_budget   | "Fixed budget"
}

pub const max_requirements = 6

pub type Requirements = List<Requirement>
  where it.size <= max_requirements and every later in 0..it.size {
    every earlier in 0..later { it[earlier] != it[later] }
  }

pub type Minimum = Int where 1 <= it <= 10

// All the rules that the buyer publishes.
pub data Scheme {
  weights: Weights,
  method: Method,
  budget: Price,
  // These are in the order of Quality.
  minimums: [Minimum?; quality_ids] = [none; quality_ids],
  // The ones that her tender has, in its order.
  requirements: Requirements = [:insurance, :licence],
}

pub Scheme is Json

pub fn Scheme.minimum(self, quality: Quality) -> Minimum? { @minimums[Int(quality)] }

pub type Exclusion =
  | sitting_out
  | failed(Requirement)
  | below_minimum(Quality, Minimum)
  | over_budget

// Why a bid isn't scored, or none if it is.
pub fn Scheme.exclusion(self, bid: Bid) -> Exclusion? {
  claim match result {
    none => rulebook.is_valid(self, bid)
    some(:failed(unmet)) => rulebook.is_first_unmet(self, bid, unmet)
    some(:below_minimum(quality, least)) => rulebook.meets_requirements(self, bid)
      and rulebook.is_first_missed(self, bid, quality)
      and @minimum(quality) == least
    some(:sitting_out) => bid.is_sitting_out and rulebook.is_compliant(self, bid)
    some(:over_budget) =>
      not rulebook.is_valid(self, bid) and rulebook.is_valid(self, Bid { ..bid, price: @budget })
  }

  if @requirements.first_where(it => not bid.meets(it)) is some(unmet) { return :failed(unmet) }
  for quality in @weights.qualities {
    if @minimum(quality) is some(least) and bid.mark(quality) < least {
      return :below_minimum(quality, least)
    }
  }

  if bid.is_sitting_out { return :sitting_out }
  if @can_afford(bid.price) { none } else { :over_budget }
}

pub fn Scheme.can_afford(self, price: Price) -> Bool { @method == :lowest_bid or price <= @budget }

pub fn Scheme.admits(self, bid: Bid) -> Bool {
  claim result == rulebook.is_valid(self, bid)

  @exclusion(bid) is none
}

// The lowest price among the admitted bids. If there are none, nothing is scored against it.
pub fn Scheme.lowest_price(self, bids: [Bid]) -> Price {
  claim every bid in bids {
    if @admits(bid) { result <= bid.price }
  }

  claim result == max_price or any bid in bids { @admits(bid) and bid.price == result }

  var lowest: Price = max_price
  for bid in bids {
    if @admits(bid) and bid.price < lowest { lowest = bid.price }
  }

  lowest
}

// Tenths of a point. A mark out of 10 times a percentage is always a whole number of them.
pub type Tenths = Int where 0 <= it <= 1000

pub fn Scheme.tenths_for(self, bid: Bid, quality: Quality) -> Tenths {
  claim result <= 10 * @weights.percent(quality.criterion)

  @weights.percent(quality.criterion) * bid.mark(quality)
}

pub fn Scheme.quality_tenths(self, bid: Bid) -> Tenths {
  claim result <= 10 * (100 - @weights.percent(:price))
  claim result == rulebook.tenths_for_quality(self, bid)
  claim never panics

  proof quality_earns_no_more_than_its_weight(self, bid)
  @weights.qualities.sum(it => Int(@tenths_for(bid, it)))
}

pub type Numerator = Int where 0 <= it <= 2000 * max_price

// A score in tenths of a point, kept as a fraction so that rounding never decides who wins.
pub data Score { numerator: Numerator, denominator: Price }

pub fn Score.exceeds(self, other: Score) -> Bool {
  @numerator * other.denominator > other.numerator * @denominator
}

pub fn Score.rounded_tenths(self) -> Int {
  claim rulebook.rounds_to(self, result)

  (2 * @numerator + @denominator) / (2 * @denominator)
}

// The score of an admitted bid. It sees nothing of the other bids but their lowest price.
pub fn Scheme.score(self, bid: Bid, lowest: Price) -> Score {
  claim if rulebook.is_valid(self, bid) { rulebook.is_score(self, bid, lowest, result) }

  // Nobody scores more than 100 points.
  claim if lowest <= bid.price { result.numerator <= 1000 * result.denominator }

  @score_for(@quality_tenths(bid), bid.price, lowest)
}

// The same, for a bid whose points for quality have already been added up.
pub fn Scheme.score_for(self, quality: Tenths, price: Price, lowest: Price) -> Score {
  (share, whole) = @price_share(price, lowest)
  numerator = quality * whole + 10 * @weights.percent(:price) * share
  Score { numerator, denominator: whole }
}

// The fraction of the price points that a price earns.
fn Scheme.price_share(self, price: Price, lowest: Price) -> (Int, Price) {
  match @method {
    :lowest_bid => (lowest, price)
    :fixed_budget => (max(@budget - price, 0), @budget)
  }
}

// The score of one bid among these, or none if it isn't admitted.
pub fn Scheme.score_among(self, bids: [Bid], bid: Bid) -> Score? {
  claim (result is not none) == rulebook.is_valid(self, bid)
  claim if result is some(score) and bids.has(bid) {
    lowest = @lowest_price(bids)
    rulebook.is_lowest_valid_price(self, bids, lowest)
      and rulebook.is_score(self, bid, lowest, score)
  }

  if @admits(bid) { @score(bid, @lowest_price(bids)) } else { none }
}

// A firm is never penalised for being better.
pub proof fn more_marks_never_score_less(scheme: Scheme, better: Bid, plain: Bid, lowest: Price) {
  require better.price == plain.price
  require every quality in scheme.weights.qualities { better.mark(quality) >= plain.mark(quality) }
  claim not scheme.score(plain, lowest).exceeds(scheme.score(better, lowest))

  more_marks_earn_no_less(scheme, better, plain)
}
