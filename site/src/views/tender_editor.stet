// Where the buyer sets up her own criteria and requirements. It opens at the side, so that she can
// watch the weights and the cards change.
import icons { Icon }
import widgets/dialog
import ../rules/bid { Quality }
import ../rules/naming { Item }
import ../rules/scoring { Minimum, max_requirements }
import ../rules/weights { max_qualities }
import ../state
import ../words/refusals { reason }
import ./criterion_icon { CriterionIcon }
import ./refusing { explain }
import ./undo_keys { run_shortcut }

pub view TenderEditor() {
  var is_open = false

  <button class="small" aria-haspopup="dialog" on.click={@is_open = true}>
    <Icon name={icons.pencil}/>"Edit criteria and requirements"
  </button>
  if @is_open {
    // A key that's pressed in a dialog never reaches the page.
    <dialog.Sheet
      class="tender"
      side={:right}
      aria-labelledby="tender-title"
      on.close={@is_open = false}
      on.keydown={run_shortcut(event)}
    >
      <header>
        <h2 id="tender-title">"Your tender"</h2>
        <button class="primary" on.click={@is_open = false}>"Done"</button>
      </header>
      <Qualities/>
      <Requirements/>
    </dialog.Sheet>
  }
}

view Qualities() {
  var typed = ""

  fn add() {
    state.add_quality(@typed) catch refused { return explain(refused) }
    @typed = ""
  }

  <section aria-labelledby="qualities-title" tabindex="-1">
    <h3 id="qualities-title">"Quality criteria"</h3>
    <p class="muted">"Each is marked out of 10. A bid below a minimum mark is ruled out."</p>
    for quality in state.qualities {
      <div class="item quality">
        <CriterionIcon criterion={quality.criterion}/>
        <NameField item={:quality(quality)}/>
        <MinimumField quality={quality}/>
        <RemoveButton
          item={:quality(quality)}
          on.remove={state.remove_quality(quality) catch refused { explain(refused) }}
        />
      </div>
    }
    if state.qualities.size < max_qualities {
      <AddForm noun="criterion" typed={edit @typed} on.add={add()}/>
    } else {
      <p class="muted" role="status">{reason(:no_room_for_quality)}</p>
    }
  </section>
}

view Requirements() {
  var typed = ""

  fn add() {
    state.add_requirement(@typed) catch refused { return explain(refused) }
    @typed = ""
  }

  <section aria-labelledby="requirements-title" tabindex="-1">
    <h3 id="requirements-title">"Mandatory requirements"</h3>
    <p class="muted">"A bid that fails any of these is ruled out."</p>
    for requirement in state.requirements {
      <div class="item">
        <NameField item={:requirement(requirement)}/>
        <RemoveButton
          item={:requirement(requirement)}
          on.remove={state.remove_requirement(requirement)}
        />
      </div>
    }
    if state.requirements.size < max_requirements {
      <AddForm noun="requirement" typed={edit @typed} on.add={add()}/>
    } else {
      <p class="muted" role="status">{reason(:no_room_for_requirement)}</p>
    }
  </section>
}

// Once a name has been entered, the field goes back to showing the one in use.
view NameField(item: Item) {
  live name = state.names.name(item)

  <input
    aria-label="Name of {@name}"
    autocomplete="off"
    value={@name}
    on.change={state.rename_item(item, value) catch refused { explain(refused) }}
  />
}

view MinimumField(quality: Quality) {
  live chosen: Text = match state.current.scheme.minimum(quality) {
    some(least) => "{least}"
    none => ""
  }

  fn choose(option: Str) {
    state.set_minimum(
      quality,
      if option.to_int() is some(least) { Minimum.of(least) } else { none },
    )
  }

  <select
    aria-label="Minimum mark for {state.names.name(:quality(quality))}"
    value={@chosen}
    on.change={choose(value)}
  >
    <option value="">"No min"</option>
    for least in 1..=10 { <option value="{least}">"Min {least}"</option> }
  </select>
}

view RemoveButton(item: Item, on.remove) {
  <button class="icon ghost" aria-label="Remove {state.names.name(item)}" on.click={on.remove()}>
    <Icon name={icons.trash_2}/>
  </button>
}

view AddForm(noun: Str, edit typed: Text, on.add) {
  <form class="item" on.submit={on.add()}>
    <input
      aria-label="New {noun}"
      placeholder="Name a new {noun}"
      autocomplete="off"
      value={edit @typed}
    />
    <button class="small" aria-label="Add {noun}"><Icon name={icons.plus}/>"Add"</button>
  </form>
}
