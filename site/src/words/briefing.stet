// A note for councillors, to show, print or paste into a report.
import fields
import ../rules/bid { Price, Quality }
import ../rules/mark_worth { extra_for_one_mark }
import ../rules/money { pounds }
import ../rules/naming { Names }
import ../rules/rehearsal { Outcome }
import ../rules/rulebook
import ../rules/scoring { Scheme }
import ../rules/spoilers { Spoiler }
import ../rules/weights { Criterion }
import ./card
import ./scheme { pass_rules, price_rule, tie_rule }
import ./verdict

pub data Briefing {
  rules: List<Text>,
  worth_lead: Text,
  worths: List<Worth>,
  rows: List<Row>,
  findings: List<Text>,
}

pub data Worth { key criterion: Criterion, name: Text, amount: Text }

pub data Row { id: Int, bidder: Text, place: Text, price: Text, score: Text, winning_price: Text }
pub Row is fields.Fields

pub fn Briefing.new(
  chosen: Scheme,
  names: Names,
  outcomes: [Outcome],
  spoiler: Spoiler?,
) -> Briefing {
  weights =
    chosen.weights.criteria().map(it => "{names.criterion(it)} {chosen.weights.percent(it)}%")
  scoring_rules: List<Text> = [
    "The weights are: {weights.join(", ")}. {price_rule(chosen)} {tie_rule}",
  ]
  lowest = outcomes.filter(it => it.exclusion is none).map(it => it.bid.price).min()
  findings = [verdict.result(outcomes), verdict.also_rans(outcomes, spoiler)]
  Briefing {
    rules: scoring_rules + pass_rules(chosen, names),
    worth_lead: worth_lead(lowest),
    worths: if lowest is some(price) {
      chosen.weights.qualities.map(it => Worth {
        criterion: it.criterion,
        name: names.name(:quality(it)),
        amount: worth(chosen, price, it),
      })
    } else {
      []
    },
    rows: ranked_rows(outcomes),
    findings: findings.map(it => "{it.headline}. {it.detail}"),
  }
}

fn worth_lead(lowest: Price?) -> Text {
  price = lowest else return "With no valid bid, there's nothing to measure a mark against."
  "Take two bids that are alike, one of them at {pounds(price)} a year. "
    + "For just one more mark out of 10, the other could charge this much extra and still beat it:"
}

fn worth(chosen: Scheme, price: Price, quality: Quality) -> Text {
  require chosen.method == :lowest_bid or price <= chosen.budget

  // Councillors are told just what the weights would pay, however much that is.
  claim if chosen.minimum(quality) == 10 {
    result == "Pass or fail"
  } else if result == "Any amount" {
    every dearer: Int {
      if dearer > price { rulebook.is_mark_worth(chosen, quality, price, dearer) }
    }
  } else {
    any extra: Int {
      extra >= 0 and result == pounds(extra) and every dearer: Int {
        if dearer > price {
          rulebook.is_mark_worth(chosen, quality, price, dearer) == (dearer <= price + extra)
        }
      }
    }
  }

  // No two bids that both pass could be a mark apart.
  if chosen.minimum(quality) == 10 { return "Pass or fail" }
  match extra_for_one_mark(chosen, price, quality) {
    some(extra) => pounds(extra)
    none => "Any amount"
  }
}

fn ranked_rows(outcomes: [Outcome]) -> List<Row> {
  positions = List.filled_by(outcomes.size, at => at)
  positions
    .sorted_by(at => outcomes[at].place else Int.max_value())
    .map(at => row(at, outcomes[at]))
}

fn row(id: Int, outcome: Outcome) -> Row {
  Row {
    id,
    bidder: outcome.bid.title(),
    place: card.place(outcome),
    price: pounds(outcome.bid.price),
    score: card.score(outcome),
    winning_price: card.bare_winning_price(outcome),
  }
}

pub fn Briefing.plain_text(self) -> Text {
  worths = @worths.map(it => "\n- {it.name}: {it.amount}").join("")
  rows = @rows.map(it => {
    "- {it.bidder} ({it.place}). Bid: {it.price}. Score: {it.score}. "
      + "Highest winning price: {it.winning_price}."
  })

  paragraphs: List<Text> = [@worth_lead + worths, "{trial_lead}\n{rows.join("\n")}"]
  (@rules + paragraphs + @findings).join("\n\n")
}

pub const trial_lead = "We tried these weights on made-up bids:"
