// Where the buyer types or pastes all her weights at once. It opens in place, so that her text
// stays while she releases a lock or adds a criterion.
import icons { Icon }
import ../state
import ../words/refusals { reason }

pub view AllWeights() {
  var is_open = false

  fn close() {
    @is_open = false
    Window.focus("all-weights")
  }

  <div class="all-weights" tabindex="-1" on.keydown.escape={close()}>
    <button
      id="all-weights"
      class="small"
      aria-expanded={@is_open}
      on.click={@is_open = not @is_open}
    >
      <Icon name={if @is_open { icons.chevron_up } else { icons.list_ordered }}/>"Enter all weights"
    </button>
    if @is_open { <ListForm on.used={close()}/> }
  </div>
}

view ListForm(on.used) {
  var typed = ""
  var complaint: Text? = none

  // It may no longer be true.
  task drop_complaint {
    restart on @typed, state.current

    @complaint = none
  }

  fn use_list() {
    state.use_weight_list(@typed) catch refused {
      @complaint = reason(refused)
      Window.focus("weight-list")
      Window.scroll_into_view("list-complaint")
      return
    }

    on.used()
  }

  <form on.submit={use_list()}>
    <label for="weight-list">"Weights, in this order"</label>
    <ol id="list-order">
      for criterion in state.criteria { <li>{state.names.criterion(criterion)}</li> }
    </ol>
    // A field of one line may lose the line breaks in a pasted column.
    <textarea
      id="weight-list"
      autofocus
      autocomplete="off"
      enterkeyhint="done"
      placeholder="Type or paste {state.criteria.size} numbers"
      aria-describedby="list-order list-complaint"
      aria-invalid={@complaint is not none}
      value={edit @typed}
      on.keydown.enter.prevent={use_list()}
    ></textarea>
    if @complaint is some(complaint) {
      <p id="list-complaint" class="danger" role="alert">{complaint}</p>
    }
    <button class="primary">"Use these weights"</button>
  </form>
}
