// The changes that the buyer can make to her criteria and requirements.
import ./refusal { Refusal }
import ./rehearsal { Rehearsal }
import ./samples
import ./weights { Criterion }

// Brings back the sample, with the same locks on the same weights.
pub fn start_over(edit draft: Rehearsal) {
  claim if fails { identical(draft, old draft) }

  weights = draft.scheme.weights
  her_own = Criterion.all.filter(it => {
    weights.is_locked(it) and draft.names.criterion(it) != samples.names.criterion(it)
  })

  if not her_own.is_empty() {
    fail Refusal.must_unlock(all_of: her_own.map(it => draft.names.criterion(it)), one_of: [])
  }

  reset = weights.reset_to(samples.scheme.weights)
  draft = samples.opening
  draft.scheme.weights = reset
}
