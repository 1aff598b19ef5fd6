// The result of a rehearsal, in sentences that a councillor could follow.
import ../rules/bid { Bid }
import ../rules/money { pounds }
import ../rules/ranking
import ../rules/rehearsal { Outcome, Rehearsal }
import ../rules/spoilers { Spoiler, decides, find_spoiler }
import ./card
import ./lists { listed }

pub data Finding { headline: Text, detail: Text }

pub fn result(outcomes: [Outcome]) -> Finding {
  first = outcomes.first_where(it => it.place == 1) else return Finding {
    headline: "Nobody wins",
    detail: "There's no valid bid to give the contract to.",
  }

  headline = "{first.bid.title()} wins at {pounds(first.bid.price)} a year"
  second = outcomes.first_where(it => it.place == 2)
    else return Finding { headline, detail: "It's the only valid bid." }

  Finding { headline, detail: "{premium(first.bid, outcomes)} {lead(first, second)}" }
}

fn premium(winner: Bid, outcomes: [Outcome]) -> Text {
  cheaper = outcomes.filter(it => it.exclusion is none and it.bid.price < winner.price)
  cheapest = cheaper.min_by(it => it.bid.price)
    else return "No valid bid is cheaper, so you'd pay nothing extra for quality."

  extra = pounds(winner.price - cheapest.bid.price)
  "These weights would pay {extra} more than the cheapest valid bid, from {cheapest.bid.title()}."
}

fn lead(first: Outcome, second: Outcome) -> Text {
  (winner, rival) = (first.bid.title(), second.bid.title())
  (ours, theirs) = (card.score(first), card.score(second))
  if ours != theirs {
    return "{winner} beats {rival} by {ours} points to {theirs}."
  }

  if first.score is some(higher) and second.score is some(lower) and higher.exceeds(lower) {
    return "{winner} beats {rival} by less than a tenth of a point."
  }

  reason = if first.bid.price < second.bid.price { "cheaper" } else { "listed first" }
  "{winner} ties with {rival}, and wins because it's {reason}."
}

const all_clear = "No also-ran decides who wins"

pub fn also_rans(outcomes: [Outcome], spoiler: Spoiler?) -> Finding {
  spec has_winner = any outcome in outcomes { outcome.place == 1 }
  claim (result.headline == all_clear) == (spoiler is none or not has_winner)

  first = outcomes.first_where(it => it.place == 1)
    else return Finding { headline: all_clear, detail: "There's no winner for one to change." }

  winner = first.bid.title()
  found = spoiler else {
    if outcomes.size == 1 {
      return Finding { headline: all_clear, detail: "There's no losing bidder to take away." }
    }

    return Finding {
      headline: all_clear,
      detail: "Take away any of the losing bidders, and {winner} still wins.",
    }
  }

  warning(found.losers.map(at => outcomes[at].bid), outcomes[found.instead].bid, winner)
}

fn warning(losers: [Bid], instead: Bid, winner: Str) -> Finding {
  names = listed(losers.map(it => it.title()), "and")
  lowest = pounds(losers.map(it => it.price).min() else panic("a group is never empty"))
  effect = "{instead.title()} would win instead of {winner}."
  cause = "That's because every price is scored against"
  if losers.size == 1 {
    return Finding {
      headline: "{names} loses, yet decides who wins",
      detail: "Without it, {effect} {cause} its {lowest}.",
    }
  }

  Finding {
    headline: "{names} lose, yet together decide who wins",
    detail: "Without them, {effect} {cause} the lowest of theirs, {lowest}.",
  }
}

// From the bids all the way to the words.
pub proof fn a_deciding_group_gets_no_all_clear(rehearsal: Rehearsal, group: [Int]) {
  require decides(rehearsal.scheme, rehearsal.bids, group)

  spec spoiler = find_spoiler(rehearsal.scheme, rehearsal.bids)
  claim if also_rans(rehearsal.outcomes(), spoiler) returns shown { shown.headline != all_clear }

  spoilers.the_smallest_group_is_found(rehearsal.scheme, rehearsal.bids, group)
  first = ranking.winner(rehearsal.scheme, rehearsal.bids) else return
  prove rehearsal.outcomes()[first].place == 1
}
