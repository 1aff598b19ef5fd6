// The sums of money that councillors are told, on contests where some bids don't count.
import random
import ../helpers/generators { draw_contest, draw_tender }
import ../helpers/reading { pounds_in }
import ../rules/bid { Bid }
import ../rules/model { Model }
import ../rules/rehearsal { Rehearsal }
import ../rules/spoilers { find_spoiler }

fn note_on(contest: Rehearsal) -> Briefing {
  Briefing(
    contest.scheme,
    contest.names,
    contest.outcomes(),
    find_spoiler(contest.scheme, contest.bids),
  )
}

fn cheapest_valid(contest: Rehearsal) -> Bid? {
  at = try Model(contest).order().min_by(it => (contest.bids[it].price, it))
  contest.bids[at]
}

test "the premium is measured from the cheapest valid bid" (seed: u32) {
  var rng = random.new(seed)
  contest = draw_contest(edit rng)
  [first, second, ..] = Model(contest).order() else return
  winner = contest.bids[first]
  cheapest = cheapest_valid(contest) else panic("there's a winner")
  extra = winner.price - cheapest.price

  finding = note_on(contest).findings[0]
  expect finding.starts_with("{winner.name} wins at £{winner.price.with_commas()} a year.")
  expect finding.contains("beats Firm {second + 1} ")
    or finding.contains("ties with Firm {second + 1},")
  if extra == 0 {
    expect finding.contains("No valid bid is cheaper")
  } else {
    expect finding.contains(
      "£{extra.with_commas()} more than the cheapest valid bid, from {cheapest.name}."
    )
  }
}

test "the note names who beats whom, however close they are" (seed: u32) {
  var rng = random.new(seed)
  var contest = draw_contest(edit rng)
  [leader, rival, ..] = Model(contest).order() else return
  match each("as drawn", "by a hair", "level") {
    "by a hair" => contest.bids[leader].price =
      contest.outcomes()[leader].winning_price else panic("it's winning")
    "level" => contest.bids[rival] = Bid { ..contest.bids[leader], name: "Twin" }
    else => {}
  }

  names = Model(contest).order().map(at => contest.bids[at].name)
  finding = note_on(contest).findings[0]
  expect finding.contains(". {names[0]} beats {names[1]} by ")
    or finding.contains(". {names[0]} ties with {names[1]}, ")
}

test "one more mark wins with the stated extra, and loses with a pound more" (seed: u32) {
  var rng = random.new(seed)
  contest = if rng.chance(0.3) { draw_contest(edit rng) } else { draw_tender(edit rng) }
  qualities = contest.scheme.weights.qualities
  price = cheapest_valid(contest)?.price else return
  note = note_on(contest)
  expect note.worth_lead.contains("one of them at £{price.with_commas()} a year")
  expect note.worths.map(it => it.criterion) == qualities.map(it => it.criterion)

  // The note speaks of any two bids that are alike, so these aren't the marks that it's worked
  // from.
  var plain = Bid { name: "Plain", price, marks: contest.bids[0].marks }
  for quality in qualities {
    plain.marks[Int(quality)] = max(rng.below(10), contest.scheme.minimum(quality) else 0)
  }

  for at, stated in note.worths {
    expect (stated.amount == "Pass or fail") == (plain.mark(qualities[at]) == 10)
    if stated.amount == "Pass or fail" { continue }
    var better = plain
    better.marks[Int(qualities[at])] += 1
    model = Model(Rehearsal { ..contest, bids: [better, plain] })
    if stated.amount == "Any amount" {
      expect model.wins_at(0, 50_000_000)
    } else {
      extra = pounds_in(stated.amount)
      for amount in [price + extra, price + extra + 1, 50_000_000] {
        typed = Price.of(amount) else continue
        expect model.wins_at(0, typed) == (typed <= price + extra)
      }
    }
  }
}
