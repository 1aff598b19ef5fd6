// The result of a rehearsal, in sentences that a councillor could follow.
import ../rules/bid { Bid }
import ../rules/money { pounds }
import ../rules/rehearsal { Outcome }
import ../rules/spoilers { Spoiler }
import ./card

pub data Finding { headline: Text, detail: Text }

pub fn result(outcomes: [Outcome]) -> Finding {
  first = outcomes.first_where(it => it.place == 1) else return Finding {
    headline: "Nobody wins",
    detail: "There's no valid bid to give the contract to.",
  }

  headline = "{first.bid.title()} wins at {pounds(first.bid.price)} a year"
  second = outcomes.first_where(it => it.place == 2)
    else return Finding { headline, detail: "It's the only valid bid." }

  Finding { headline, detail: "{premium(first.bid, outcomes)} {lead(first, second)}" }
}

fn premium(winner: Bid, outcomes: [Outcome]) -> Text {
  cheaper = outcomes.filter(it => it.exclusion is none and it.bid.price < winner.price)
  cheapest = cheaper.min_by(it => it.bid.price)
    else return "No valid bid is cheaper, so you'd pay nothing extra for quality."

  extra = pounds(winner.price - cheapest.bid.price)
  "These weights would pay {extra} more than the cheapest valid bid, from {cheapest.bid.title()}."
}

fn lead(first: Outcome, second: Outcome) -> Text {
  (rival, ours, theirs) = (second.bid.title(), card.score(first), card.score(second))
  if ours != theirs { return "It beats {rival} by {ours} points to {theirs}." }
  if first.score is some(higher) and second.score is some(lower) and higher.exceeds(lower) {
    return "It beats {rival} by less than a tenth of a point."
  }

  reason = if first.bid.price < second.bid.price { "cheaper" } else { "listed first" }
  "It ties with {rival}, and wins because it's {reason}."
}

pub fn also_rans(outcomes: [Outcome], spoiler: Spoiler?) -> Finding {
  all_clear = "No also-ran decides who wins"
  first = outcomes.first_where(it => it.place == 1)
    else return Finding { headline: all_clear, detail: "There's no winner for one to change." }

  winner = first.bid.title()
  found = spoiler else {
    if outcomes.size == 1 {
      return Finding { headline: all_clear, detail: "There's no losing bidder to take away." }
    }

    return Finding {
      headline: all_clear,
      detail: "Take away any one losing bidder, and {winner} still wins.",
    }
  }

  (loser, instead) = (outcomes[found.loser].bid, outcomes[found.instead].bid)
  effect = "Without it, {instead.title()} would win instead of {winner}."
  cause = "That's because every price is scored against its {pounds(loser.price)}."
  Finding { headline: "{loser.title()} loses, yet decides who wins", detail: "{effect} {cause}" }
}
