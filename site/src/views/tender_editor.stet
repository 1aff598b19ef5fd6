// Where the buyer sets up her own criteria and requirements. It opens at the side, so that she can
// watch the weights and the cards change.
import icons { Icon }
import widgets/dialog
import ../rules/bid { Quality }
import ../rules/naming { Item }
import ../rules/refusal { Refusal }
import ../rules/scoring { Minimum, max_requirements }
import ../rules/weights { max_qualities }
import ../state
import ../words/refusals { reason }
import ./criterion_icon { CriterionIcon }
import ./refusing { explain }
import ./undo_keys { run_shortcut }

pub view TenderEditor() {
  var is_open = false

  <button class="small" aria-haspopup="dialog" on.click={@is_open = true}>
    <Icon name={icons.pencil}/>"Edit criteria and requirements"
  </button>
  if @is_open {
    // A key that's pressed in a dialog never reaches the page.
    <dialog.Sheet
      class="tender"
      side={:right}
      aria-labelledby="tender-title"
      on.close={@is_open = false}
      on.keydown={run_shortcut(event)}
    >
      <header>
        <h2 id="tender-title">"Your tender"</h2>
        <button class="primary" on.click={@is_open = false}>"Done"</button>
      </header>
      <Qualities/>
      <Requirements/>
    </dialog.Sheet>
  }
}

view Qualities() {
  <Section
    kind={:qualities}
    title="Quality criteria"
    advice="Each is marked out of 10. A bid below a minimum mark is ruled out."
    is_full={state.qualities.size >= max_qualities}
  >
    for quality in state.qualities {
      <div class="item quality">
        <CriterionIcon criterion={quality.criterion}/>
        <NameField item={:quality(quality)}/>
        <MinimumField quality={quality}/>
        <RemoveButton item={:quality(quality)}/>
      </div>
    }
  </Section>
}

view Requirements() {
  <Section
    kind={:requirements}
    title="Mandatory requirements"
    advice="A bid that fails any of these is ruled out."
    is_full={state.requirements.size >= max_requirements}
  >
    for requirement in state.requirements {
      <div class="item">
        <NameField item={:requirement(requirement)}/>
        <RemoveButton item={:requirement(requirement)}/>
      </div>
    }
  </Section>
}

table Kind     | title_id: Literal    | noun: Str     | no_room: Refusal {
  qualities    | "qualities-title"    | "criterion"   | :no_room_for_quality
  requirements | "requirements-title" | "requirement" | :no_room_for_requirement
}

// One of her two lists, and below its rows a box for adding to it.
view Section(kind: Kind, title: Str, advice: Str, is_full: Bool, children: view()) {
  var typed = ""

  fn add() {
    match kind {
      :qualities => state.add_quality(@typed)
      :requirements => state.add_requirement(@typed)
    } catch refused {
      return explain(refused)
    }

    @typed = ""
  }

  <section aria-labelledby={kind.title_id} tabindex="-1">
    <h3 id={kind.title_id}>{title}</h3>
    <p class="muted">{advice}</p>
    children()
    if is_full {
      <p class="muted" role="status">{reason(kind.no_room)}</p>
    } else {
      <form class="item" on.submit={add()}>
        <input
          aria-label="New {kind.noun}"
          placeholder="Name a new {kind.noun}"
          autocomplete="off"
          value={edit @typed}
        />
        <button class="small" aria-label="Add {kind.noun}"><Icon name={icons.plus}/>"Add"</button>
      </form>
    }
  </section>
}

// Once a name has been entered, the field goes back to showing the one in use.
view NameField(item: Item) {
  live name = state.names.name(item)

  <input
    aria-label="Name of {@name}"
    autocomplete="off"
    value={@name}
    on.change={state.rename_item(item, value) catch refused { explain(refused) }}
  />
}

view MinimumField(quality: Quality) {
  live chosen: Text = match state.current.scheme.minimum(quality) {
    some(least) => "{least}"
    none => ""
  }

  fn choose(option: Str) {
    state.set_minimum(
      quality,
      if option.to_int() is some(least) { Minimum.of(least) } else { none },
    )
  }

  <select
    aria-label="Minimum mark for {state.names.name(:quality(quality))}"
    value={@chosen}
    on.change={choose(value)}
  >
    <option value="">"No min"</option>
    for least in 1..=10 { <option value="{least}">"Min {least}"</option> }
  </select>
}

view RemoveButton(item: Item) {
  fn remove() {
    match item {
      :quality(quality) => state.remove_quality(quality) catch refused { explain(refused) }
      :requirement(requirement) => state.remove_requirement(requirement)
    }
  }

  <button class="icon ghost" aria-label="Remove {state.names.name(item)}" on.click={remove()}>
    <Icon name={icons.trash_2}/>
  </button>
}
