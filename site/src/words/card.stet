// What a card says about its bid.
import ../rules/bid { max_price }
import ../rules/money { pounds }
import ../rules/rehearsal { Outcome }

pub fn points(tenths: Int) -> Text { "{tenths / 10}.{tenths % 10}" }

pub fn score(outcome: Outcome) -> Text {
  exact = outcome.score else return "–"
  points(exact.rounded_tenths())
}

pub fn place(outcome: Outcome) -> Text {
  match (outcome.place, outcome.exclusion) {
    (some(1), _) => "Winner"
    (some(2), _) => "2nd"
    (some(3), _) => "3rd"
    (some(later), _) => "{later}th"
    (none, some(:sitting_out)) => "Sitting out"
    (none, some(:over_budget)) => "Over budget"
    (none, _) => "Ruled out"
  }
}

pub data PriceTag { lead: Text, amount: Text, note: Text }

pub fn price_tag(outcome: Outcome) -> PriceTag {
  highest = outcome.winning_price else return PriceTag {
    lead: "Out of reach",
    amount: "No price wins",
    note: why_no_price(outcome),
  }

  if highest == max_price {
    return PriceTag {
      lead: "Still wins at",
      amount: "Any price",
      note: "Even at {pounds(max_price)}",
    }
  }

  (amount, room) = (pounds(highest), highest - outcome.bid.price)
  if room < 0 {
    return PriceTag { lead: "Would win at up to", amount, note: "{pounds(-room)} below its bid" }
  }

  note = if room == 0 { "A pound more and it loses" } else { "{pounds(room)} above its bid" }
  PriceTag { lead: "Still wins at up to", amount, note }
}

pub fn brief_price_tag(outcome: Outcome) -> Text {
  highest = outcome.winning_price else return "No price wins"
  if highest == max_price { "Wins at any price" } else { "Wins up to {pounds(highest)}" }
}

fn why_no_price(outcome: Outcome) -> Text {
  match outcome.exclusion {
    some(:failed(unmet)) => "It has no {unmet.label.lower_ascii()}, which is mandatory."
    some(:sitting_out) => "It's sitting out, as if it had never bid."
    some(:over_budget) | none => "Even at £1 it wouldn't come first."
  }
}
