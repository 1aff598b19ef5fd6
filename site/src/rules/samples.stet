// The made-up tender that the page opens with. Its numbers are chosen so that each compliant firm
// wins at some price weight, and so that the cheap one decides the result without winning.
import ./bid { Bid }
import ./rehearsal { Rehearsal }
import ./scoring { Scheme }
import ./weights { Weights }

pub const scheme = Scheme {
  weights: Weights(40, 30, 15, 15),
  method: :lowest_bid,
  budget: 1_200_000,
}

pub const bids: List<Bid> = [
  Bid {
    name: "Penny Sweep",
    character: "The cheap one",
    color: :yellow,
    price: 640_000,
    marks: [4, 3, 3],
  },
  Bid {
    name: "Gleam & Co",
    character: "The polished one",
    color: :violet,
    price: 1_150_000,
    marks: [10, 9, 6],
  },
  Bid {
    name: "Brook & Sons",
    character: "The solid local firm",
    color: :green,
    price: 860_000,
    marks: [7, 6, 9],
  },
  Bid {
    name: "Dust Devils",
    character: "The chancer",
    color: :coral,
    price: 480_000,
    marks: [5, 2, 4],
    requirements_met: [false, true],
  },
]

pub const opening = Rehearsal { scheme, bids }
