// All the weights in one go. A list is used exactly as it's given, or not at all.
import ./refusal { Refusal }
import ./rehearsal { Rehearsal }
import ./scoring { Scheme }
import ./typed_weight { list_entries, read_entry }
import ./weights { Criterion, Percent, Weights }

// It has a weight for each criterion, they make the whole, and each locked one is as it was.
spec fn is_usable(entries: [Text], weights: Weights) -> Bool {
  entries.size == 1 + weights.qualities.size
    and entries.all(it => read_entry(it) is not none)
    and entries.sum(it => Int(read_entry(it) else 0)) == 100
    and every at, criterion in weights.criteria() {
      if weights.is_locked(criterion) { read_entry(entries[at]) == weights.percent(criterion) }
    }
}

spec fn are_as_listed(entries: [Text], weights: Weights) -> Bool {
  entries.size == 1 + weights.qualities.size
    and read_entry(entries[0]) == weights.percent(:price)
    and every at, it in weights.qualities {
      read_entry(entries[at + 1]) == weights.percent(it.criterion)
    }
}

// Whatever she pastes, she loses no criterion, lock or locked weight, nor anything else of hers.
spec fn changes_only_unlocked_weights(was: Rehearsal, now: Rehearsal) -> Bool {
  (before, after) = (was.scheme.weights, now.scheme.weights)
  identical(now, Rehearsal { ..was, scheme: Scheme { ..was.scheme, weights: after } })
    and after.qualities == before.qualities
    and every it: Criterion {
      after.is_locked(it) == before.is_locked(it)
        and if before.is_locked(it) { after.percent(it) == before.percent(it) }
    }
}

pub fn use_list(edit draft: Rehearsal, typed: Str) {
  spec entries = list_entries(typed)
  spec before = old draft.scheme.weights
  claim succeeds == is_usable(entries, before)
  claim if succeeds { are_as_listed(entries, draft.scheme.weights) }
  claim if fails or are_as_listed(entries, before) { identical(draft, old draft) }
  claim changes_only_unlocked_weights(old draft, draft)

  weights = draft.scheme.weights
  criteria = weights.criteria()
  listed = read_all(list_entries(typed))
  if listed.size != criteria.size {
    fail Refusal.wrong_count(needed: criteria.size, given: listed.size)
  }

  total = listed.sum(it => Int(it))
  if total != 100 { fail Refusal.wrong_total(total) }

  var held_at = List<(Text, Int)>()
  for at, criterion in criteria {
    invariant held_at.is_empty() == every done in 0..at {
      if weights.is_locked(criteria[done]) { listed[done] == weights.percent(criteria[done]) }
    }

    if weights.is_locked(criterion) and listed[at] != weights.percent(criterion) {
      held_at.push((draft.names.criterion(criterion), weights.percent(criterion)))
    }
  }

  if not held_at.is_empty() { fail Refusal.would_move_locked(held_at) }
  prove every it: Criterion { criteria.has(it) or not before.is_locked(it) }
  prove if are_as_listed(entries, before) {
    every at, criterion in criteria { before.percent(criterion) == listed[at] }
  }

  draft.scheme.weights.set_all(listed)
}

fn read_all(entries: [Text]) -> List<Percent> {
  claim succeeds == entries.all(it => read_entry(it) is not none)
  claim if succeeds {
    result.size == entries.size
      and result.sum(it => Int(it)) == entries.sum(it => Int(read_entry(it) else 0))
      and every at, entry in entries { read_entry(entry) == result[at] }
  }

  entries.map(entry => read_entry(entry) else fail Refusal.bad_entry(entry))
}
