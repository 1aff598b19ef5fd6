// Compares the rules with a slow model that shares none of their arithmetic.
import random
import ../helpers/generators { draw_contest, draw_tender, every_name }
import ./bid { Bid, Price, sample_marks, sample_ticks }
import ./ranking { winner }
import ./rehearsal { Rehearsal }
import ./scoring { Method, Scheme }
import ./spoilers { Spoiler, find_spoiler }
import ./weights { Weights }

type Fraction { top: i128, bottom: i128 }

fn Fraction.plus(self, other: Fraction) -> Fraction {
  Fraction { top: @top * other.bottom + other.top * @bottom, bottom: @bottom * other.bottom }
}

// Scores that differ at all do so within 20 decimal places, so this is exact enough to sort by.
fn Fraction.decimal(self) -> i128 { @top * 10_000_000_000 * 10_000_000_000 / @bottom }

fn Fraction.tenths(self) -> Int { Int((@top * 100 / @bottom + 5) / 10) }

// A quality criterion. `column` says which of a bid's marks is for it.
type Line { column: Int, percent: Int, minimum: Int }

pub type Model {
  price_percent: Int,
  lines: List<Line>,
  // Which of a bid's ticks are needed.
  mandatory: List<Int>,
  method: Method,
  budget: Int,
  bids: List<Bid>,
}

pub fn Model.new(rehearsal: Rehearsal) -> Model {
  scheme = rehearsal.scheme
  Model {
    price_percent: scheme.weights.percent(:price),
    lines: scheme.weights.qualities.map(it => Line {
      column: Int(it),
      percent: scheme.weights.percent(it.criterion),
      minimum: scheme.minimum(it) else 0,
    }),
    mandatory: scheme.requirements.map(it => Int(it)),
    method: scheme.method,
    budget: scheme.budget,
    bids: rehearsal.bids,
  }
}

fn Model.allows(self, bid: Bid) -> Bool {
  if bid.is_sitting_out or @mandatory.any(at => not bid.requirements_met[at]) { return false }
  if @lines.any(it => bid.marks[it.column] < it.minimum) { return false }
  @method == :lowest_bid or bid.price <= @budget
}

// The points from each criterion.
fn Model.parts(self, bid: Bid) -> List<Fraction> {
  if not @allows(bid) { return [] }
  lowest = @bids.filter(it => @allows(it)).map(it => it.price).min() else panic("it's allowed")
  from_price = match @method {
    :lowest_bid => Fraction { top: @price_percent * lowest, bottom: bid.price }
    :fixed_budget => Fraction { top: @price_percent * (@budget - bid.price), bottom: @budget }
  }

  [from_price] + @lines.map(it => Fraction { top: it.percent * bid.marks[it.column], bottom: 10 })
}

fn Model.points(self, bid: Bid) -> Fraction? {
  if not @allows(bid) { return none }
  var total = Fraction { top: 0, bottom: 1 }
  for part in @parts(bid) { total = total.plus(part) }
  total
}

// The positions of the allowed bids, from first place to last.
pub fn Model.order(self, absent: [Int] = []) -> List<Int> {
  var present = copy self
  for at in reverse absent { _ = present.bids.remove(at) }
  var keys = List<(i128, Int, Int)>()
  for at, bid in @bids {
    if not absent.has(at) and present.points(bid) is some(points) {
      keys.push((-points.decimal(), bid.price, at))
    }
  }

  keys.sorted().map(it => it.2)
}

pub fn Model.wins_at(self, at: Int, price: Price) -> Bool {
  var changed = copy self
  changed.bids[at].price = price
  changed.order().first() == at
}

pub fn Model.shown_tenths(self, at: Int) -> Int? { @points(@bids[at])?.tenths() }

// Tries taking away every group of losers, from the smallest up.
pub fn Model.spoiler(self) -> Spoiler? {
  first = try @order().first()
  var groups: List<List<Int>> = [[]]
  for loser in 0..@bids.size {
    if loser != first { groups += groups.map(it => it + [loser]) }
  }

  for losers in groups.sorted_by(it => it.size) {
    instead = @order(absent: losers)[0]
    if instead != first { return Spoiler { losers, instead } }
  }

  none
}

fn expect_agreement(rehearsal: Rehearsal) {
  model = Model(rehearsal)
  order = model.order()
  expect winner(rehearsal.scheme, rehearsal.bids) == order.first()
  expect find_spoiler(rehearsal.scheme, rehearsal.bids) == model.spoiler()

  cards = rehearsal.outcomes()
  expect cards.map(it => it.bid) == model.bids
  for at, card in cards {
    points = card.score.map(it => Fraction { top: it.numerator, bottom: 10 * it.denominator })
    expect points?.decimal() == model.points(card.bid)?.decimal()
    expect card.score?.rounded_tenths() == model.shown_tenths(at)
    expect rehearsal.scheme.weights.criteria().filter_map(it => card.tenths.get(it))
      == model.parts(card.bid).map(it => it.tenths())
    expect card.place == order.find(at).map(it => it + 1)

    highest = card.winning_price else 0
    for amount in List.filled_by(10, it => it + 1) + [highest, highest + 1, 50_000_000] {
      price = Price.of(amount) else continue
      expect model.wins_at(at, price) == (price <= highest)
    }
  }
}

type Pounds = Int where 1 <= it <= 10
type Grade = Int where 0 <= it <= 2
type Split = Int where 0 <= it < 4
type Offer { price: Pounds, grades: [Grade; 3], flaw: Int where 0 <= it < 9 }
type Offers = List<Offer> where it.size <= 8

const splits = [
  Weights(0, 50, 30, 20),
  Weights(40, 30, 20, 10),
  Weights(50, 50, 0, 0),
  Weights(100, 0, 0, 0),
]

fn Offer.bid(self) -> Bid {
  Bid {
    name: "",
    price: @price,
    marks: sample_marks([5 * @grades[0], 5 * @grades[1], 5 * @grades[2]]),
    requirements_met: sample_ticks([@flaw != 6, @flaw != 7]),
    is_sitting_out: @flaw == 8,
  }
}

test "they agree on tiny prices and coarse marks, where ties are common" (
  offers: Offers,
  split: Split,
  method: Method,
  budget: Pounds,
) {
  scheme = Scheme { weights: splits[split], method, budget }
  expect_agreement(Rehearsal { scheme, bids: offers.map(offer => offer.bid()) })
}

type Bids = List<Bid> where it.size <= 8

test "they agree on any rehearsal that could be saved" (seed: u32, budget: Price, bids: Bids) {
  var rng = random.new(seed)
  scheme = Scheme { ..draw_tender(edit rng).scheme, budget }
  expect_agreement(Rehearsal { scheme, names: every_name, bids })
}

test "they agree on any tender that she could set up" (seed: u32) {
  var rng = random.new(seed)
  expect_agreement(draw_tender(edit rng))
}

test "they agree on close contests, at any weights and prices" (seed: u32) {
  var rng = random.new(seed)
  expect_agreement(draw_contest(edit rng))
}

test "they agree on contests that also-rans decide" {
  var rng = random.new(1)
  spoiled =
    List.filled_by(2000, _ => draw_contest(edit rng)).filter(it => Model(it).spoiler() is not none)
  sizes = spoiled.map(it => Model(it).spoiler()?.losers.size)
  expect sizes.count(it => it == 1) >= 20 and sizes.has(2) and sizes.has(3)
  for rehearsal in spoiled { expect_agreement(rehearsal) }
}
