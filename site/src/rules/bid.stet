// What an imaginary bidder offers.
import json { Json }
import unicode
import ./likeness { is_blank }
import ./weights { Criterion }

part saves/bid

// Prices are in whole pounds a year. The limit lets two scores be compared exactly in 64 bits.
pub const max_price = 50_000_000

pub type Price = Int where 1 <= it <= max_price
pub type Mark = Int where 0 <= it <= 10

// What a bid gets for a criterion that the buyer has added.
pub const starting_mark = 5

// The ids of the criteria that a panel marks out of 10.
pub table Quality | criterion: Criterion {
  cleaning        | :cleaning
  fleet           | :fleet
  jobs            | :jobs
  own_1           | :own_1
  own_2           | :own_2
  own_3           | :own_3
  own_4           | :own_4
  own_5           | :own_5
  own_6           | :own_6
}

// These are ids too, as Criterion's cases are.
pub type Requirement = insurance | licence | own_1 | own_2 | own_3 | own_4 | own_5 | own_6

pub const quality_ids = 9
const requirement_ids = 8

pub type Color = yellow | violet | green | coral | blue | pink | teal | orange

pub data Bid {
  name: Text,
  // What sort of firm it is, such as "The cheap one".
  character: Text = "",
  color: Color = :yellow,
  price: Price,
  // These two lists are in the order of Quality and of Requirement.
  marks: [Mark; quality_ids],
  requirements_met: [Bool; requirement_ids] = [true; requirement_ids],
  // The buyer has set this bid aside, to see what happens without it.
  is_sitting_out: Bool = false,
}

// These marks for the sample's criteria, and the starting mark for any of her own.
pub fn sample_marks(given: [Mark; 3]) -> [Mark; quality_ids] {
  var marks: [Mark; quality_ids] = [starting_mark; quality_ids]
  for at, mark in given { marks[at] = mark }
  marks
}

// These answers for the sample's requirements, and a tick for any of her own.
pub fn sample_ticks(given: [Bool; 2]) -> [Bool; requirement_ids] {
  var ticks = [true; requirement_ids]
  for at, is_met in given { ticks[at] = is_met }
  ticks
}

pub fn Bid.mark(self, quality: Quality) -> Mark { @marks[Int(quality)] }

pub fn Bid.meets(self, requirement: Requirement) -> Bool { @requirements_met[Int(requirement)] }

// The name to call it by, even while its name is blank.
pub fn Bid.title(self) -> Text {
  if is_blank(@name) { "The {@color.name} firm" } else { unicode.trim(@name) }
}
