// How the weights are saved. Version 1 is from when every tender had the sample's four criteria.
part of weights

pub Weights is Json {
  version = 2
  fn upgrade(take old: WeightsV1) -> Weights {
    Weights {
      qualities: [:cleaning, :fleet, :jobs],
      percents: with_unused_ids(old.percents, 0),
      locks: with_unused_ids(old.locks, false),
      moving: old.moving,
      proportions: with_unused_ids(old.proportions, 0),
    }
  }
}

pub type WeightsV1 {
  percents: [Percent; 4],
  locks: [Bool; 4],
  moving: Criterion?,
  proportions: [Percent; 4],
}
  claim @percents[0] + @percents[1] + @percents[2] + @percents[3] == 100

pub WeightsV1 is Json
