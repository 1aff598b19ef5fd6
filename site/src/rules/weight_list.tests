import random { Rng }
import ./samples
import ./tender
import ./weights { shown }

fn move_price(edit draft: Rehearsal, percent: Percent) {
  draft.scheme.weights = draft.scheme.weights.moved(:price, percent)
}

test "the reason is the first bad entry, else the count, else the total, else the locks" {
  var draft = samples.opening()
  draft.scheme.weights.toggle_lock(:price)
  expect use_list(edit draft, "50, 7.5, fifty") fails Refusal.bad_entry("7.5")
  expect use_list(edit draft, "50, 30, 5, 15, x") fails Refusal.bad_entry("x")
  expect use_list(edit draft, "50, 7") fails Refusal.wrong_count(4, 2)
  expect use_list(edit draft, "100 100 100 100") fails Refusal.wrong_total(400)
  expect use_list(edit draft, "0 0 0 0") fails Refusal.wrong_total(0)
  expect use_list(edit draft, "50, 30, 5, 15") fails Refusal.would_move_locked([("Price", 40)])
}

test "a list that matches the weights leaves even their proportions alone" {
  var draft = samples.opening()
  move_price(edit draft, 100)
  use_list(edit draft, "100 0 0 0")
  move_price(edit draft, 40)
  expect shown(draft.scheme.weights) == [40, 30, 15, 15]
}

// Ids are reused, so that the tender's order often isn't theirs.
fn draw_edited_sample(edit rng: Rng) -> Rehearsal {
  var draft = samples.opening()
  for number in 0..20 {
    qualities = copy draft.scheme.weights.qualities
    if rng.below(5) + 1 < qualities.size {
      tender.remove_quality(edit draft, qualities[rng.below(qualities.size)])
    } else {
      tender.add_quality(edit draft, "Criterion {number}")
    }
  }

  move_price(edit draft, rng.below(101))
  for criterion in draft.scheme.weights.criteria() {
    if rng.chance(0.25) { draft.scheme.weights.toggle_lock(criterion) }
  }

  draft
}

test "any tender takes a list that makes 100%, unless it would move a locked weight" (seed: u32) {
  var rng = random.new(seed)
  was = draw_edited_sample(edit rng)
  var wanted = shown(was.scheme.weights)
  for _ in 0..rng.below(8) {
    (giver, taker) = (rng.below(wanted.size), rng.below(wanted.size))
    points = rng.below(wanted[giver] + 1)
    wanted[giver] -= points
    wanted[taker] += points
  }

  var is_allowed = true
  for at, criterion in was.scheme.weights.criteria() {
    if was.scheme.weights.is_locked(criterion) and wanted[at] != shown(was.scheme.weights)[at] {
      is_allowed = false
    }
  }

  var draft = copy was
  typed = wanted.map(it => "{it}").join(", ")
  if is_allowed {
    use_list(edit draft, typed)
    expect shown(draft.scheme.weights) == wanted
    draft.scheme.weights = was.scheme.weights
  } else {
    expect use_list(edit draft, typed) fails Refusal.would_move_locked(_)
  }

  expect draft == was
}
