import icons { Icon }
import ../session
import ./refusing { explain }

pub view Toolbar() {
  <div class="row toolbar" style.--gap="0.1rem">
    <button class="ghost" disabled={not session.can_undo} on.click={session.undo()}>
      <Icon name={icons.undo_2}/>"Undo"
    </button>
    <button class="ghost" disabled={not session.can_redo} on.click={session.redo()}>
      <Icon name={icons.redo_2}/>"Redo"
    </button>
    <button class="ghost" on.click={session.start_over() catch refused { explain(refused) }}>
      <Icon name={icons.rotate_ccw}/>"Start over"
    </button>
  </div>
}
