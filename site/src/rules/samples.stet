// The made-up tender that the page opens with. Its numbers are chosen so that each compliant firm
// wins at some price weight, and so that the cheap one decides the result without winning.
import ./bid { Bid, sample_marks, sample_ticks }
import ./bidders { are_told_apart, tell_apart }
import ./naming { Names }
import ./rehearsal { Rehearsal, max_bids }
import ./scoring { Scheme }
import ./weights { Weights }

pub const scheme = Scheme {
  weights: Weights(40, 30, 15, 15),
  method: :lowest_bid,
  budget: 1_200_000,
}

pub fn names() -> Names {
  Names([
    (:quality(:cleaning), "Cleaning plan"),
    (:quality(:fleet), "Green fleet"),
    (:quality(:jobs), "Local jobs"),
    (:requirement(:insurance), "Liability insurance"),
    (:requirement(:licence), "Waste carrier licence"),
  ])
}

pub const bids: List<Bid> = [
  Bid {
    name: "Penny Sweep",
    character: "The cheap one",
    color: :yellow,
    price: 640_000,
    marks: sample_marks([4, 3, 3]),
  },
  Bid {
    name: "Gleam & Co",
    character: "The polished one",
    color: :violet,
    price: 1_150_000,
    marks: sample_marks([10, 9, 6]),
  },
  Bid {
    name: "Brook & Sons",
    character: "The solid local firm",
    color: :green,
    price: 860_000,
    marks: sample_marks([7, 6, 9]),
  },
  Bid {
    name: "Dust Devils",
    character: "The chancer",
    color: :coral,
    price: 480_000,
    marks: sample_marks([5, 2, 4]),
    requirements_met: sample_ticks([false, true]),
  },
]

pub fn opening() -> Rehearsal {
  claim are_told_apart(result.bids)

  // These names differ already, but the prover can't work through Unicode's tables to see that.
  var sample = Rehearsal { scheme, names: names(), bids }
  tell_apart(edit sample.bids)
  sample
}

const reserves: List<Bid> = [
  Bid {
    name: "Volt Clean",
    character: "The all-electric one",
    color: :blue,
    price: 990_000,
    marks: sample_marks([7, 10, 5]),
  },
  Bid {
    name: "Kerb Co-op",
    character: "The social enterprise",
    color: :pink,
    price: 780_000,
    marks: sample_marks([5, 5, 10]),
  },
  Bid {
    name: "OmniServe",
    character: "The national giant",
    color: :teal,
    price: 820_000,
    marks: sample_marks([8, 6, 2]),
  },
  Bid {
    name: "Rock Bottom",
    character: "The loss leader",
    color: :orange,
    price: 450_000,
    marks: sample_marks([2, 1, 1]),
  },
]

// The first firm whose color isn't in use.
pub fn newcomer(present: [Bid]) -> Bid? {
  if present.size >= max_bids { return none }
  (bids + reserves).first_where(firm => not present.any(it => it.color == firm.color))
}
