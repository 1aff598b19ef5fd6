// Holds runs of edits to a plain sheet, which has a row for each criterion and each requirement.
import random { Rng }
import ./scoring { Minimum }
import ./weights { shown }

type Row { name: Text, is_locked: Bool = false, minimum: Minimum? = none, entries: List<Int> }
type Sheet { qualities: List<Row>, requirements: List<Row> }

fn sheet_of(draft: Rehearsal) -> Sheet {
  Sheet {
    qualities: draft.scheme.weights.qualities.map(it => Row {
      name: draft.names.name(:quality(it)),
      is_locked: draft.scheme.weights.is_locked(it.criterion),
      minimum: draft.scheme.minimum(it),
      entries: draft.bids.map(bid => Int(bid.mark(it))),
    }),
    requirements: draft.scheme.requirements.map(it => Row {
      name: draft.names.name(:requirement(it)),
      entries: draft.bids.map(bid => Int(bid.meets(it))),
    }),
  }
}

// Each makes the same edit to both, unless it's refused.
fn add_or_rename(edit draft: Rehearsal, edit sheet: Sheet, edit rng: Rng) {
  name = "Name {rng.below(30)}"
  match rng.below(3) {
    0 => {
      add_quality(edit draft, name)
      sheet.qualities.push(Row { name, entries: [5, 5, 5, 5] })
    }
    1 => {
      add_requirement(edit draft, name)
      sheet.requirements.push(Row { name, entries: [1, 1, 1, 1] })
    }
    else => {
      at = rng.below(sheet.qualities.size)
      rename_item(edit draft, :quality(draft.scheme.weights.qualities[at]), name)
      sheet.qualities[at].name = name
    }
  }
}

fn edit_a_quality(edit draft: Rehearsal, edit sheet: Sheet, edit rng: Rng) {
  (at, bidder, number) = (rng.below(sheet.qualities.size), rng.below(4), rng.below(11))
  id = draft.scheme.weights.qualities[at]
  match rng.below(5) {
    0 => {
      draft.bids[bidder].marks[Int(id)] = number
      sheet.qualities[at].entries[bidder] = number
    }
    1 => {
      draft.scheme.minimums[Int(id)] = Minimum.of(number - 4)
      sheet.qualities[at].minimum = Minimum.of(number - 4)
    }
    2 => {
      draft.scheme.weights.toggle_lock(id.criterion)
      sheet.qualities[at].is_locked = not sheet.qualities[at].is_locked
    }
    3 => draft.scheme.weights = draft.scheme.weights.moved(id.criterion, 7 * number)
    else => {
      remove_quality(edit draft, id)
      _ = sheet.qualities.remove(at)
    }
  }
}

fn edit_a_requirement(edit draft: Rehearsal, edit sheet: Sheet, edit rng: Rng) {
  (at, bidder) = (rng.below(6), rng.below(4))
  id = draft.scheme.requirements.get(at) else return
  if rng.chance(0.5) {
    draft.bids[bidder].requirements_met[Int(id)] = false
    sheet.requirements[at].entries[bidder] = 0
  } else {
    remove_requirement(edit draft, id)
    _ = sheet.requirements.remove(at)
  }
}

fn figures(draft: Rehearsal) -> List<(scoring.Score?, Int?, bid.Price?)> {
  draft.outcomes().map(it => (it.score, it.place, it.winning_price))
}

test "everything stays in its own row, and adding or renaming changes no figure" (seed: u32) {
  var rng = random.new(seed)
  var draft = samples.opening(), sheet = sheet_of(samples.opening())
  for _ in 0..80 {
    before = figures(draft)
    add_or_rename(edit draft, edit sheet, edit rng) catch _ {}
    expect figures(draft) == before
    edit_a_quality(edit draft, edit sheet, edit rng) catch _ {}
    edit_a_requirement(edit draft, edit sheet, edit rng)
    expect sheet_of(draft) == sheet
  }
}

test "what's added and removed again leaves nothing behind" {
  var draft = samples.opening()
  add_quality(edit draft, "Noise")
  add_requirement(edit draft, "ISO 14001")
  draft.scheme.minimums[Int(Quality.own_1)] = 3
  draft.bids[0].marks[Int(Quality.own_1)] = 9
  draft.bids[0].requirements_met[Int(Requirement.own_1)] = false
  remove_quality(edit draft, :own_1)
  remove_requirement(edit draft, :own_1)
  expect draft.looks_like(samples.opening())
}

test "she can have six of her own of each, and no more" {
  var draft = samples.opening()
  add_quality(edit draft, "Criterion 1")
  for id in samples.scheme.weights.qualities { remove_quality(edit draft, id) }
  for id in samples.scheme.requirements { remove_requirement(edit draft, id) }
  for number in 2..=6 { add_quality(edit draft, "Criterion {number}") }
  for number in 1..=6 { add_requirement(edit draft, "Requirement {number}") }
  expect add_quality(edit draft, "Seventh") fails Refusal.no_room_for_quality
  expect add_requirement(edit draft, "Seventh") fails Refusal.no_room_for_requirement
  start_over(edit draft)
  expect draft == samples.opening()
}

test "to Start over, one that she added is her own even if it has a name from the sample" {
  var draft = samples.opening()
  remove_quality(edit draft, :fleet)
  add_quality(edit draft, "Green fleet")
  for criterion in draft.scheme.weights.criteria() { draft.scheme.weights.toggle_lock(criterion) }
  expect start_over(edit draft) fails Refusal.must_unlock(["Green fleet"], [])

  draft.scheme.weights.toggle_lock(:own_1)
  start_over(edit draft)
  expect shown(draft.scheme.weights) == [47, 35, 0, 18]
}
