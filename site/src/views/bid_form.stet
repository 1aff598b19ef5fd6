// The lower half of a card, where the bid can be changed.
import ../rules/bid { Mark }
import ../rules/rehearsal { Outcome }
import ../rules/scoring { Minimum }
import ../rules/weights { Criterion }
import ../state
import ../words/card
import ./criterion_icon { CriterionIcon }
import ./price_field { PriceField }
import ./slider { Slider }

pub view BidForm(at: Int, outcome: Outcome) {
  live bid = outcome.bid

  <div class="form">
    <Heading criterion={:price} outcome={outcome}/>
    <PriceField box={:bid(@bid.title())} price={@bid.price}/>
    for quality in state.qualities {
      mark = @bid.mark(quality)
      minimum = state.current.scheme.minimum(quality)
      <Heading criterion={quality.criterion} outcome={outcome} mark={mark} minimum={minimum}/>
      <Slider
        class="criterion-{quality.criterion.name}"
        aria-label="{@bid.title()} mark for {state.names.name(:quality(quality))}"
        position={mark}
        top={10}
        on.move={state.set_mark(at, quality, value.clamp(0, 10))}
      />
    }
    if not state.requirements.is_empty() {
      <div class="requirements" role="group" aria-label="Mandatory requirements">
        <p class="muted" aria-hidden="true">"Must have"</p>
        for requirement in state.requirements {
          name = state.names.name(:requirement(requirement))
          <label class.danger={not @bid.meets(requirement)}>
            <input
              type="checkbox"
              aria-label="{@bid.title()} has {name}"
              checked={@bid.meets(requirement)}
              on.change={state.set_requirement(at, requirement, checked)}
            />
            <span class="requirement" data-name={name}><span>{name}</span></span>
          </label>
        }
      </div>
    }
  </div>
}

view Heading(criterion: Criterion, outcome: Outcome, mark: Mark? = none, minimum: Minimum? = none) {
  live name = state.names.criterion(criterion)

  <p class="heading">
    <span class="name"><CriterionIcon criterion={criterion}/>{@name}</span>
    <span class="figures" class.has-minimum={minimum is not none}>
      if mark is some(given) {
        <span class="grade">
          <b class="mark">" {given}/10"</b>
          if minimum is some(least) {
            <span class="minimum" class.danger={given < least}>" (min {least})"</span>
          }
        </span>
      }
      if outcome.tenths.get(criterion) is some(tenths) {
        <span class="muted points" title="Points from {@name}">"+{card.points(tenths)}"</span>
      }
    </span>
  </p>
}
