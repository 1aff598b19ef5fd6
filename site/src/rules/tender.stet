// The changes that the buyer can make to her criteria and requirements.
import unicode
import ./bid { Bid, Price, Quality, Requirement, starting_mark }
import ./naming { Item }
import ./ranking { outranks, place, standing }
import ./refusal { Refusal }
import ./rehearsal { Rehearsal }
import ./rulebook
import ./samples
import ./scoring { Scheme, max_requirements }
import ./weights { Criterion, max_qualities }
import ./winning_price { winning_price, wins_at }

part proofs/tender

// The sample's ids are never given to one of her own, whatever it's called.
const own_qualities: List<Quality> = [:own_1, :own_2, :own_3, :own_4, :own_5, :own_6]
const own_requirements: List<Requirement> = [:own_1, :own_2, :own_3, :own_4, :own_5, :own_6]

// Every lock is as it was, and so is every name, minimum, mark and tick that isn't `item`'s.
spec fn changes_only(item: Item, was: Rehearsal, now: Rehearsal) -> Bool {
  has_same_locks = every it: Criterion {
    now.scheme.weights.is_locked(it) == was.scheme.weights.is_locked(it)
  }

  has_same_names = every it: Item { it == item or now.names.get(it) == was.names.get(it) }
  has_same_minimums = every it: Quality {
    item == :quality(it) or now.scheme.minimum(it) == was.scheme.minimum(it)
  }

  has_same_bids = now.bids.size == was.bids.size
    and every at in 0..was.bids.size { is_same_bid(item, was.bids[at], now.bids[at]) }

  has_same_locks
    and has_same_names
    and has_same_minimums
    and has_same_bids
    and now.scheme.method == was.scheme.method
    and now.scheme.budget == was.scheme.budget
}

spec fn is_same_bid(but_for: Item, was: Bid, now: Bid) -> Bool {
  has_same_marks = every it: Quality { but_for == :quality(it) or now.mark(it) == was.mark(it) }
  has_same_ticks = every it: Requirement {
    but_for == :requirement(it) or now.meets(it) == was.meets(it)
  }

  has_same_marks
    and has_same_ticks
    and Bid { ..now, marks: was.marks, requirements_met: was.requirements_met } == was
}

spec fn has_same_figures(was: Rehearsal, now: Rehearsal) -> Bool {
  now.bids.size == was.bids.size and every at in 0..was.bids.size {
    now.scheme.score_among(now.bids, now.bids[at]) == was.scheme.score_among(was.bids, was.bids[at])
      and place(now.scheme, now.bids, at) == place(was.scheme, was.bids, at)
      and winning_price(now.scheme, now.bids, at) == winning_price(was.scheme, was.bids, at)
  }
}

pub fn rename_item(edit draft: Rehearsal, item: Item, typed: Str) {
  claim if fails {
    identical(draft, old draft)
  } else {
    draft.names.get(item) == unicode.trim(typed)
  }

  claim changes_only(item, old draft, draft)

  // Every figure is worked out from just these two.
  claim identical(draft.scheme, old draft.scheme) and identical(draft.bids, old draft.bids)

  draft.names.set(item, typed)
}

spec fn adds_quality(added: Quality, was: Rehearsal, now: Rehearsal) -> Bool {
  (before, after) = (was.scheme.weights, now.scheme.weights)
  has_same_weights = every it: Criterion { after.percent(it) == before.percent(it) }
  has_same_weights
    and changes_only(:quality(added), was, now)
    and now.scheme.requirements == was.scheme.requirements
    and after.qualities == before.qualities + [added]
    and after.percent(added.criterion) == 0
    and not after.is_locked(added.criterion)
    and now.scheme.minimum(added) is none
    and every bid in now.bids { bid.mark(added) == 5 }
}

pub fn add_quality(edit draft: Rehearsal, typed: Str) {
  claim if fails { identical(draft, old draft) }
  claim if succeeds {
    draft.scheme.weights.qualities.last() is some(last) and adds_quality(last, old draft, draft)
  }

  claim if succeeds { has_same_figures(old draft, draft) }

  spec was = draft
  in_use = draft.scheme.weights.qualities
  if in_use.size == max_qualities { fail Refusal.no_room_for_quality }
  added = own_qualities.first_where(it => not in_use.has(it)) else panic("there's room")
  draft.names.set(:quality(added), typed)
  draft.scheme.weights.add(added)
  clear_quality(edit draft, added)
  proof a_new_quality_changes_no_figure(added, was, draft)
}

pub fn remove_quality(edit draft: Rehearsal, removed: Quality) {
  require draft.scheme.weights.qualities.has(removed)

  spec before = old draft.scheme.weights
  spec are_others_locked = every it: Criterion {
    if before.has(it) and it != removed.criterion { before.is_locked(it) }
  }

  spec is_stranded = are_others_locked and before.percent(removed.criterion) > 0
  claim fails == (before.is_locked(removed.criterion) or before.qualities.size == 1 or is_stranded)
  claim if fails { identical(draft, old draft) }
  claim changes_only(:quality(removed), old draft, draft)
  claim draft.scheme.requirements == old draft.scheme.requirements
  claim if succeeds {
    draft.scheme.weights.qualities == before.qualities.filter(it => it != removed)
      and every it: Criterion {
        draft.scheme.weights.percent(it) == before.moved(removed.criterion, 0).percent(it)
      }
  }

  (weights, criterion) = (draft.scheme.weights, removed.criterion)
  name = draft.names.name(:quality(removed))
  if weights.qualities.size == 1 { fail Refusal.last_quality(name) }
  if weights.is_locked(criterion) { fail Refusal.locked(name) }
  if weights.percent(criterion) > 0 and not weights.can_move(criterion) {
    fail Refusal.others_locked(name)
  }

  draft.scheme.weights = weights.without(removed)
  draft.names.remove(:quality(removed))
  clear_quality(edit draft, removed)
}

// One that's removed is cleared too, or Start over could be a step that she can't see.
fn clear_quality(edit draft: Rehearsal, quality: Quality) {
  draft.scheme.minimums[Int(quality)] = none
  for edit bid in draft.bids { bid.marks[Int(quality)] = starting_mark }
}

spec fn adds_requirement(added: Requirement, was: Rehearsal, now: Rehearsal) -> Bool {
  changes_only(:requirement(added), was, now)
    and now.scheme.weights == was.scheme.weights
    and now.scheme.requirements == was.scheme.requirements + [added]
    and every bid in now.bids { bid.meets(added) }
}

pub fn add_requirement(edit draft: Rehearsal, typed: Str) {
  claim if fails { identical(draft, old draft) }
  claim if succeeds {
    draft.scheme.requirements.last() is some(last) and adds_requirement(last, old draft, draft)
  }

  claim if succeeds { has_same_figures(old draft, draft) }

  spec was = draft
  in_use = draft.scheme.requirements
  if in_use.size == max_requirements { fail Refusal.no_room_for_requirement }
  added = own_requirements.first_where(it => not in_use.has(it)) else panic("there's room")
  draft.names.set(:requirement(added), typed)
  draft.scheme.requirements.push(added)
  clear_requirement(edit draft, added)
  proof a_new_requirement_changes_no_figure(added, was, draft)
}

pub fn remove_requirement(edit draft: Rehearsal, removed: Requirement) {
  claim changes_only(:requirement(removed), old draft, draft)
  claim draft.scheme.weights == old draft.scheme.weights
  claim draft.scheme.requirements == (old draft.scheme.requirements).filter(it => it != removed)

  draft.scheme.requirements.retain(it => it != removed)
  draft.names.remove(:requirement(removed))
  clear_requirement(edit draft, removed)
}

fn clear_requirement(edit draft: Rehearsal, requirement: Requirement) {
  for edit bid in draft.bids { bid.requirements_met[Int(requirement)] = true }
}

// Brings back the sample, with the same locks on the same weights.
pub fn start_over(edit draft: Rehearsal) {
  claim if fails { identical(draft, old draft) }

  // She never finds a lock on a criterion that goes by another name.
  claim every it: Quality {
    if draft.scheme.weights.is_locked(it.criterion) {
      draft.names.get(:quality(it)) == old draft.names.get(:quality(it))
    }
  }

  sample = samples.opening()
  (weights, fresh) = (draft.scheme.weights, sample.scheme.weights)
  her_own = weights.qualities.filter(it => {
    weights.is_locked(it.criterion)
      and not (fresh.qualities.has(it)
        and draft.names.get(:quality(it)) == sample.names.get(:quality(it)))
  })

  // Unlocking one that she only renamed would let it take up the slack too.
  is_short = weights.would_fall_short(fresh) and not her_own.any(it => fresh.qualities.has(it))
  if is_short or not her_own.is_empty() {
    fail Refusal.must_unlock(
      all_of: her_own.map(it => draft.names.name(:quality(it))),
      one_of: if is_short { fresh.criteria().map(it => draft.names.criterion(it)) } else { [] },
    )
  }

  prove every it: Quality {
    fresh.qualities.has(it) or not weights.is_locked(it.criterion)
  }

  draft = sample
  draft.scheme.weights = weights.reset_to(fresh)
}
