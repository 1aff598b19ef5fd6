import icons { Icon }
import ../rules/weights { Criterion }
import ../session
import ../state
import ./all_weights { AllWeights }
import ./criterion_icon { CriterionIcon }
import ./draft_box { DraftBox }
import ./slider { Slider }
import ./tender_editor { TenderEditor }
import ./typing

live weights = state.current.scheme.weights

pub view WeightsPanel() {
  <section class="panel weights" aria-labelledby="weights-title">
    <header>
      <h2 id="weights-title">"Your weights"</h2>
      <p class="muted total">"{state.criteria.sum(it => @weights.percent(it))}% in all"</p>
    </header>
    <div class="bar" aria-hidden="true">
      for criterion in state.criteria {
        <span
          class="criterion-{criterion.name}"
          style.width="{@weights.percent(criterion)}%"
        ></span>
      }
    </div>
    for criterion in state.criteria { <Weight criterion={criterion}/> }
    <p class="muted hint">{@hint}</p>
    <AllWeights/>
    <TenderEditor/>
  </section>
}

live hint: Text = match state.criteria.count(it => not @weights.is_locked(it)) {
  0 | 1 => "A weight can only move if another gives way, so leave at least two unlocked."
  unlocked if unlocked < state.criteria.size =>
    "The unlocked weights have {@weights.unlocked_total()}% to share between them."
  else => "Move one and the others give way. Lock any that you've settled on."
}

pub view Weight(criterion: Criterion) {
  live name = state.names.criterion(criterion)
  live percent: Int = @weights.percent(criterion)
  live is_locked = @weights.is_locked(criterion)
  live is_stuck = not @weights.can_move(criterion)

  <div class="weight criterion-{criterion.name}">
    <CriterionIcon criterion={criterion}/>
    <label for="percent-{criterion.name}" class.long={@name.char_count() > 24}>{@name}</label>
    <DraftBox
      id="percent-{criterion.name}"
      class="percent"
      aria-label="{@name} weight in percent"
      disabled={@is_stuck}
      box={:weight(criterion)}
      in_use="{@percent}"
    />
    <span aria-hidden="true">"%"</span>
    <button
      class="icon ghost lock"
      aria-label="Lock {@name}"
      aria-pressed={@is_locked}
      on.mousedown={typing.hold_for_lock(criterion, event)}
      on.click={typing.around_lock(criterion, () => session.toggle_lock(criterion))}
    >
      <Icon name={if @is_locked { icons.lock } else { icons.lock_open }}/>
    </button>
    <Slider
      class="slider"
      aria-label="{@name} weight"
      disabled={@is_stuck}
      position={@percent}
      top={100}
      on.move={state.move_weight(criterion, value.clamp(0, 100))}
    />
  </div>
}
