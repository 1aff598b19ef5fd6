import ./bid { sample_marks }
import ./samples
import ./weights { Weights }

fn places(scheme: Scheme, bids: [Bid]) -> List<Int?> {
  List.filled_by(bids.size, at => place(scheme, bids, at))
}

test "the sample bids are placed by their scores, and the uninsured one has no place" {
  expect places(samples.scheme, samples.bids) == [3, 1, 2, none]
  expect places(Scheme { ..samples.scheme, method: :fixed_budget }, samples.bids) == [3, 2, 1, none]
}

test "nobody wins when no bid is admitted" {
  expect winner(samples.scheme, []) is none
  expect winner(samples.scheme, [samples.bids[3]]) is none
}

const even = Scheme { ..samples.scheme, weights: Weights(50, 50, 0, 0) }
const dear = Bid { name: "Dear", price: 1_000_000, marks: sample_marks([10, 0, 0]) }
const cheap = Bid { name: "Cheap", price: 500_000, marks: sample_marks([5, 0, 0]) }

test "a tie goes to the cheaper bid, and then to the one listed first" {
  // Each of these scores exactly 75.
  expect places(even, [dear, cheap, cheap]) == [3, 1, 2]
}

test "a lead that's too small to print isn't a tie" {
  expect winner(even, [cheap, Bid { ..dear, price: 999_999 }]) == 1
}
