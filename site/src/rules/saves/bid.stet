// How a bid is saved. Version 1 is from when every tender had the sample's criteria and
// requirements.
part of bid

pub Bid is Json {
  version = 2
  fn upgrade(take old: BidV1) -> Bid {
    Bid {
      name: old.name,
      character: old.character,
      color: old.color,
      price: old.price,
      marks: sample_marks(old.marks),
      requirements_met: sample_ticks(old.requirements_met),
      is_sitting_out: old.is_sitting_out,
    }
  }
}

pub data BidV1 {
  name: Text,
  character: Text = "",
  color: Color = :yellow,
  price: Price,
  marks: [Mark; 3],
  requirements_met: [Bool; 2] = [true, true],
  is_sitting_out: Bool = false,
}

pub BidV1 is Json
