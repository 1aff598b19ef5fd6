// All the weights in one go. A list is used exactly as it's given, or not at all.
import ./refusal { Refusal }
import ./rehearsal { Rehearsal }
import ./typed_weight { list_entries, read_entry }
import ./weights { Percent }

pub fn use_list(edit draft: Rehearsal, typed: Str) {
  weights = draft.scheme.weights
  criteria = weights.criteria()
  listed = read_all(list_entries(typed))
  if listed.size != criteria.size {
    fail Refusal.wrong_count(needed: criteria.size, given: listed.size)
  }

  total = listed.sum(it => Int(it))
  if total != 100 { fail Refusal.wrong_total(total) }

  var held_at = List<(Text, Int)>()
  for at, criterion in criteria {
    if weights.is_locked(criterion) and listed[at] != weights.percent(criterion) {
      held_at.push((draft.names.criterion(criterion), weights.percent(criterion)))
    }
  }

  if not held_at.is_empty() { fail Refusal.would_move_locked(held_at) }
  draft.scheme.weights.set_all(listed)
}

fn read_all(entries: [Text]) -> List<Percent> {
  entries.map(entry => read_entry(entry) else fail Refusal.bad_entry(entry))
}
