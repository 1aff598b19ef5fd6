// What the weights would pay for one mark.
import ./bid { Bid, Price, Quality }
import ./scoring { Scheme, more_marks_never_score_less }
import ./winning_price { winning_price, wins_at }

// The most that a bid could charge, and still beat one at `price` that's alike but for one mark.
pub fn price_with_one_more_mark(scheme: Scheme, price: Price, quality: Quality) -> Price? {
  // The note for councillors relies on there being an answer, and on a mark never costing money.
  claim if scheme.method == :lowest_bid or price <= scheme.budget {
    result is some(highest) and highest >= price
  }

  plain = Bid { name: "Plain", price, marks: [5, 5, 5] }
  var better = plain
  better.marks[Int(quality)] = 6
  proof more_marks_never_score_less(scheme, better, plain, scheme.lowest_price([better, plain]))
  prove if scheme.admits(plain) { wins_at(scheme, [better, plain], 0, price) }
  winning_price(scheme, [better, plain], 0)
}
