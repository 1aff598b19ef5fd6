// A scheme, in the words that a tender notice would use.
import ../rules/money { pounds }
import ../rules/naming { Names }
import ../rules/scoring { Scheme }

pub fn price_rule(scheme: Scheme) -> Text {
  points = scheme.weights.percent(:price).with_noun("price point", "price points")
  match scheme.method {
    :lowest_bid =>
      "The lowest valid bid earns the full {points}. " + "One that costs twice as much earns half."
    :fixed_budget => "Saving a tenth of the {pounds(scheme.budget)} budget earns a tenth of the "
      + "{points}, and so on. A bid that's over budget is ruled out."
  }
}

// What a bid has to pass before it's scored. An empty list gets no sentence.
pub fn pass_rules(scheme: Scheme, names: Names) -> List<Text> {
  requirements = scheme.requirements.map(it => names.name(:requirement(it)))
  minimums = scheme.weights.qualities.filter_map(it => {
    scheme.minimum(it).map(least => "{names.name(:quality(it))} {least}")
  })

  var sentences = List<Text>()
  if not requirements.is_empty() {
    sentences.push("Every bid must have: {requirements.join(", ")}.")
  }

  if not minimums.is_empty() {
    sentences.push("Minimum marks out of 10: {minimums.join(", ")}.")
  }

  sentences
}

pub const tie_rule = "Equal scores go to the cheaper bid, and then to the one listed first."
