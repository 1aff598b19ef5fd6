// What the page saved when every tender had the sample's criteria and requirements.
import json { Json }
import ./bid { Color, Mark, Price }
import ./weights { Criterion, Percent }

pub data BidV1 {
  name: Text,
  character: Text = "",
  color: Color = :yellow,
  price: Price,
  marks: [Mark; 3],
  requirements_met: [Bool; 2] = [true, true],
  is_sitting_out: Bool = false,
}

pub BidV1 is Json

type Percents = [Percent; 4]

pub type WeightsV1 {
  pub readonly percents: Percents,
  pub readonly locks: [Bool; 4],
  pub readonly moving: Criterion?,
  pub readonly proportions: Percents,
}
  claim total(@percents) == 100

pub WeightsV1 is Json

fn total(percents: Percents) -> Int { percents[0] + percents[1] + percents[2] + percents[3] }
