// Rehearsals drawn at random, for the tests of the rules and of the page.
import random { Rng }
import ../rules/bid { Bid, Quality, Requirement, sample_marks, sample_ticks }
import ../rules/naming { Names }
import ../rules/rehearsal { Rehearsal }
import ../rules/scoring { Method, Scheme }
import ../rules/weights { Weights, draw_weights }

// A name for every id, which suits any scheme.
pub const every_name: Names = name_every_id() catch _ { panic("they're all different") }

fn name_every_id() -> Names {
  var names = Names([])
  for id in Quality.all { names.set(:quality(id), "Quality {Int(id) + 1}") }
  for id in Requirement.all { names.set(:requirement(id), "Requirement {Int(id) + 1}") }
  names
}

// Most generated bids are ruled out, or far apart. These are mostly valid, and the dearer ones tend
// to have better marks, so the race is a real one.
pub fn draw_contest(edit rng: Rng) -> Rehearsal {
  cuts = List.filled_by(3, _ => rng.below(101)).sorted()
  weights = Weights(cuts[0], cuts[1] - cuts[0], cuts[2] - cuts[1], 100 - cuts[2])
  top = [1_000, 1_500_000, 50_000_000][rng.below(3)]
  scheme = Scheme { weights, method: Method.all[rng.below(2)], budget: top - rng.below(top / 4) }
  bids = List.filled_by(3 + rng.below(6), at => {
    price = top - rng.below(top * 4 / 5)
    grade = 9 * price / (top + 1)
    Bid {
      name: "Firm {at + 1}",
      price,
      marks: sample_marks([grade + rng.below(3), grade + rng.below(3), grade + rng.below(3)]),
      requirements_met: sample_ticks([rng.chance(0.93), rng.chance(0.93)]),
      is_sitting_out: rng.chance(0.07),
    }
  })

  Rehearsal { scheme, names: every_name, bids }
}

// Such a contest, with any criteria, locks, minimums and requirements.
pub fn draw_tender(edit rng: Rng) -> Rehearsal {
  var contest = draw_contest(edit rng)
  contest.scheme.weights = draw_weights(edit rng)
  for quality in Quality.all {
    if rng.chance(0.2) { contest.scheme.minimums[Int(quality)] = 1 + rng.below(10) }
  }

  var requirements: List<Requirement> = Requirement.all
  rng.shuffle(edit requirements)
  requirements.truncate(rng.below(7))
  contest.scheme.requirements = requirements
  for edit bid in contest.bids {
    grade = min(bid.marks[0], 8)
    for edit mark in bid.marks { mark = grade + rng.below(3) }
    for edit is_met in bid.requirements_met { is_met = rng.chance(0.95) }
  }

  contest
}
