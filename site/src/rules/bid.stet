// What an imaginary bidder offers.
import json { Json }
import ./weights { Criterion }

// Prices are in whole pounds a year. The limit lets two scores be compared exactly in 64 bits.
pub const max_price = 50_000_000

pub type Price = Int where 1 <= it <= max_price
pub type Mark = Int where 0 <= it <= 10

// The criteria that a panel marks out of 10.
pub table Quality | criterion: Criterion {
  cleaning        | :cleaning
  fleet           | :fleet
  jobs            | :jobs
}

pub type Requirement = insurance | licence

pub type Color = yellow | violet | green | coral | blue | pink | teal | orange

pub data Bid {
  name: Text,
  // What sort of firm it is, such as "The cheap one".
  character: Text = "",
  color: Color = :yellow,
  price: Price,
  // These two lists are in the order of Quality and of Requirement.
  marks: [Mark; 3],
  requirements_met: [Bool; 2] = [true, true],
  // The buyer has set this bid aside, to see what happens without it.
  is_sitting_out: Bool = false,
}

pub Bid is Json

pub fn Bid.mark(self, quality: Quality) -> Mark { @marks[Int(quality)] }

pub fn Bid.meets(self, requirement: Requirement) -> Bool { @requirements_met[Int(requirement)] }

// The name to call it by, even while its name is blank.
pub fn Bid.title(self) -> Text {
  if @name.is_blank() { "The {@color.name} firm" } else { @name.trim() }
}
