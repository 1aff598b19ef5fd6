// What the weights would pay for one mark.
import ./bid { Bid, Price, Quality }
import ./scoring { Scheme }
import ./winning_price { winning_price }

// The most that a bid could charge, and still beat one at `price` that's alike but for one mark.
pub fn price_with_one_more_mark(scheme: Scheme, price: Price, quality: Quality) -> Price? {
  plain = Bid { name: "Plain", price, marks: [5, 5, 5] }
  var better = plain
  better.marks[Int(quality)] = 6
  winning_price(scheme, [better, plain], 0)
}
