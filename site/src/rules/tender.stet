// The changes that the buyer can make to her criteria and requirements.
import ./bid { Quality, Requirement, starting_mark }
import ./refusal { Refusal }
import ./rehearsal { Rehearsal }
import ./samples
import ./scoring { max_requirements }
import ./weights { max_qualities }

// The sample's ids are never given to one of her own, whatever it's called.
const own_qualities: List<Quality> = [:own_1, :own_2, :own_3, :own_4, :own_5, :own_6]
const own_requirements: List<Requirement> = [:own_1, :own_2, :own_3, :own_4, :own_5, :own_6]

pub fn add_quality(edit draft: Rehearsal, typed: Str) {
  claim if fails { identical(draft, old draft) }

  in_use = draft.scheme.weights.qualities
  if in_use.size == max_qualities { fail Refusal.no_room_for_quality }
  added = own_qualities.first_where(it => not in_use.has(it)) else panic("there's room")
  draft.names.set(:quality(added), typed)
  draft.scheme.weights.add(added)
  clear_quality(edit draft, added)
}

pub fn remove_quality(edit draft: Rehearsal, removed: Quality) {
  require draft.scheme.weights.qualities.has(removed)
  claim if fails { identical(draft, old draft) }

  (weights, criterion) = (draft.scheme.weights, removed.criterion)
  name = draft.names.name(:quality(removed))
  if weights.qualities.size == 1 { fail Refusal.last_quality(name) }
  if weights.is_locked(criterion) { fail Refusal.locked(name) }
  if weights.percent(criterion) > 0 and not weights.can_move(criterion) {
    fail Refusal.others_locked(name)
  }

  draft.scheme.weights = weights.without(removed)
  draft.names.remove(:quality(removed))
  clear_quality(edit draft, removed)
}

// One that's removed is cleared too, or Start over could be a step that she can't see.
fn clear_quality(edit draft: Rehearsal, quality: Quality) {
  draft.scheme.minimums[Int(quality)] = none
  for edit bid in draft.bids { bid.marks[Int(quality)] = starting_mark }
}

pub fn add_requirement(edit draft: Rehearsal, typed: Str) {
  claim if fails { identical(draft, old draft) }

  in_use = draft.scheme.requirements
  if in_use.size == max_requirements { fail Refusal.no_room_for_requirement }
  added = own_requirements.first_where(it => not in_use.has(it)) else panic("there's room")
  draft.names.set(:requirement(added), typed)
  draft.scheme.requirements.push(added)
  clear_requirement(edit draft, added)
}

pub fn remove_requirement(edit draft: Rehearsal, removed: Requirement) {
  draft.scheme.requirements.retain(it => it != removed)
  draft.names.remove(:requirement(removed))
  clear_requirement(edit draft, removed)
}

fn clear_requirement(edit draft: Rehearsal, requirement: Requirement) {
  for edit bid in draft.bids { bid.requirements_met[Int(requirement)] = true }
}

// Brings back the sample, with the same locks on the same weights.
pub fn start_over(edit draft: Rehearsal) {
  claim if fails { identical(draft, old draft) }

  sample = samples.opening()
  (weights, fresh) = (draft.scheme.weights, sample.scheme.weights)
  her_own = weights.qualities.filter(it => {
    weights.is_locked(it.criterion)
      and not (fresh.qualities.has(it)
        and draft.names.get(:quality(it)) == sample.names.get(:quality(it)))
  })

  // Unlocking one that she only renamed would let it take up the slack too.
  is_short = weights.would_fall_short(fresh) and not her_own.any(it => fresh.qualities.has(it))
  if is_short or not her_own.is_empty() {
    fail Refusal.must_unlock(
      all_of: her_own.map(it => draft.names.name(:quality(it))),
      one_of: if is_short { fresh.criteria().map(it => draft.names.criterion(it)) } else { [] },
    )
  }

  draft = sample
  draft.scheme.weights = weights.reset_to(fresh)
}
