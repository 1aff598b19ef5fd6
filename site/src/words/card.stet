// What a card says about its bid.
import ../rules/bid { Bid, Price, max_price }
import ../rules/money { a_stated_price_reads_back, pounds, read_price }
import ../rules/ranking { winner }
import ../rules/rehearsal { Outcome, Rehearsal }
import ../rules/winning_price { wins_at }

pub fn points(tenths: Int) -> Text { "{tenths / 10}.{tenths % 10}" }

pub fn score(outcome: Outcome) -> Text {
  exact = outcome.score else return "–"
  points(exact.rounded_tenths())
}

pub fn place(outcome: Outcome) -> Text {
  claim (result == "Winner") == (outcome.place == 1)

  match (outcome.place, outcome.exclusion) {
    (some(1), _) => "Winner"
    (some(2), _) => "2nd"
    (some(3), _) => "3rd"
    (some(later), _) => "{later}th"
    (none, some(:sitting_out)) => "Sitting out"
    (none, some(:over_budget)) => "Over budget"
    (none, _) => "Ruled out"
  }
}

pub data PriceTag { lead: Text, amount: Text, note: Text }

pub fn price_tag(outcome: Outcome) -> PriceTag {
  claim never panics
  claim (result.amount == "No price wins") == (outcome.winning_price is none)
  claim (result.amount == "Any price") == (outcome.winning_price == max_price)
  claim if outcome.winning_price is some(limit) and limit < max_price {
    price = outcome.bid.price
    read_price(result.amount) == limit
      and (if price < limit { result.note == "{pounds(limit - price)} above its bid" })
      and (if price > limit { result.note == "{pounds(price - limit)} below its bid" })
      and (if price == limit { result.note == "A pound more and it loses" })
  }

  highest = outcome.winning_price else return PriceTag {
    lead: "Out of reach",
    amount: "No price wins",
    note: why_no_price(outcome),
  }

  if highest == max_price {
    return PriceTag {
      lead: "Still wins at",
      amount: "Any price",
      note: "up to {pounds(max_price)}",
    }
  }

  proof a_stated_price_reads_back(highest)
  (amount, room) = (pounds(highest), highest - outcome.bid.price)
  if room < 0 {
    return PriceTag { lead: "Would win at up to", amount, note: "{pounds(-room)} below its bid" }
  }

  note = if room == 0 { "A pound more and it loses" } else { "{pounds(room)} above its bid" }
  PriceTag { lead: "Still wins at up to", amount, note }
}

pub fn brief_price_tag(outcome: Outcome) -> Text {
  // It says what the card says.
  spec amount = price_tag(outcome).amount
  claim if amount == "No price wins" {
    result == amount
  } else if amount == "Any price" {
    result == "Wins even at {pounds(max_price)}"
  } else {
    result == "Wins up to {amount}"
  }

  highest = outcome.winning_price else return "No price wins"
  limit = pounds(highest)
  if highest == max_price { "Wins even at {limit}" } else { "Wins up to {limit}" }
}

// For a reader who hasn't seen the page, and so can't know what "Any price" is limited to.
pub fn bare_winning_price(outcome: Outcome) -> Text {
  if outcome.winning_price == max_price { return "{pounds(max_price)} or more" }
  price_tag(outcome).amount
}

// Whatever a card says of its price comes true, from the bids all the way to the words.
pub proof fn a_price_tag_keeps_its_word(rehearsal: Rehearsal, at: Int) {
  require 0 <= at < rehearsal.bids.size

  spec scheme = rehearsal.scheme
  spec bids = rehearsal.bids
  spec tag = price_tag(rehearsal.outcomes()[at])
  claim if tag.amount == "No price wins" {
    every price: Price { not wins_at(scheme, bids, at, price) }
  } else if tag.amount == "Any price" {
    every price: Price { wins_at(scheme, bids, at, price) }
  } else {
    read_price(tag.amount) is some(typed)
      and every price: Price { wins_at(scheme, bids, at, price) == (price <= typed) }
  }

  claim if winner(scheme, bids) == at {
    tag.lead == "Still wins at" or tag.lead == "Still wins at up to"
  } else {
    tag.lead == "Would win at up to" or tag.lead == "Out of reach"
  }

  prove bids.with_item_at(at, Bid { ..bids[at], price: bids[at].price }) == bids
}

fn why_no_price(outcome: Outcome) -> Text {
  match outcome.exclusion {
    some(:failed(_)) => "It fails a mandatory requirement: {outcome.missed}."
    some(:below_minimum(quality, least)) =>
      below_minimum(outcome.missed, outcome.bid.mark(quality), least)
    some(:sitting_out) => "It's sitting out, as if it had never bid."
    some(:over_budget) | none => "Even at £1 it wouldn't come first."
  }
}

pub fn below_minimum(name: Str, mark: Int, least: Int) -> Text {
  "Its mark for {name} is {mark}, below the minimum of {least}."
}
