// A scheme, in the words that a tender notice would use.
import ../rules/money { pounds }
import ../rules/scoring { Scheme }

pub fn price_rule(scheme: Scheme) -> Text {
  points = scheme.weights.percent(:price).with_noun("price point", "price points")
  match scheme.method {
    :lowest_bid =>
      "The lowest valid bid earns the full {points}. " + "One that costs twice as much earns half."
    :fixed_budget => "Saving a tenth of the {pounds(scheme.budget)} budget earns a tenth of the "
      + "{points}, and so on. A bid that's over budget is ruled out."
  }
}

pub const tie_rule = "Equal scores go to the cheaper bid, and then to the one listed first."
