// Compares the rules with a slow model that shares none of their arithmetic. Its prices are tiny
// and its marks are coarse, so that ties are common.
import ./bid { Bid }
import ./ranking { winner }
import ./scoring { Method, Scheme }
import ./spoilers { find_spoilers }
import ./weights { Weights }
import ./winning_price { winning_price }

type Pounds = Int where 1 <= it <= 10
type Grade = Int where 0 <= it <= 2
type Split = Int where 0 <= it < 4
type Offer { price: Pounds, grades: [Grade; 3], flaw: Int where 0 <= it < 8 }
type Offers = List<Offer> where it.size <= 5
type Model { percents: [Int; 4], method: Method, budget: Pounds }

// Every price divides this, so the model's scores are whole numbers.
const scale = 2520
const splits = [[0, 50, 30, 20], [40, 30, 20, 10], [50, 50, 0, 0], [100, 0, 0, 0]]

fn Offer.bid(self) -> Bid {
  Bid {
    name: "",
    price: @price,
    marks: [5 * @grades[0], 5 * @grades[1], 5 * @grades[2]],
    requirements_met: [@flaw != 6, @flaw != 7],
  }
}

fn Model.allows(self, offer: Offer) -> Bool {
  offer.flaw < 6 and (@method == :lowest_bid or offer.price <= @budget)
}

fn Model.points(self, offer: Offer, lowest: Int) -> Int {
  var points = @percents[0] * match @method {
    :lowest_bid => scale * lowest / offer.price
    :fixed_budget => scale - scale * offer.price / @budget
  }

  for at, grade in offer.grades { points += @percents[at + 1] * scale * grade / 2 }
  points
}

fn Model.winner(self, offers: [Offer], absent: Int = -1) -> Int? {
  running = List.filled_by(offers.size, at => at).filter(at => at != absent and @allows(offers[at]))
  lowest = try running.map(at => offers[at].price).min()
  running.min_by(at => (-@points(offers[at], lowest), offers[at].price, at))
}

test "the rules agree with a slow model" (
  offers: Offers,
  split: Split,
  method: Method,
  budget: Pounds,
) {
  percents = splits[split]
  model = Model { percents, method, budget }
  weights = Weights(percents[0], percents[1], percents[2], percents[3])
  scheme = Scheme { weights, method, budget }
  bids = offers.map(offer => offer.bid())

  first = model.winner(offers)
  expect winner(scheme, bids) == first
  for at in 0..offers.size {
    instead = model.winner(offers, absent: at)
    named = find_spoilers(scheme, bids).first_where(it => it.loser == at)?.instead
    expect named == if first != at and first != instead { instead } else { none }

    highest = winning_price(scheme, bids, at) else 0
    for price in 1..=10 {
      var changed: List<Offer> = copy offers
      changed[at].price = price
      expect (model.winner(changed) == at) == (price <= highest)
    }
  }
}
