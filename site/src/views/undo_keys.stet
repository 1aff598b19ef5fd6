// What Ctrl+Z and Ctrl+Shift+Z do, on the page and in each kind of box.
import browser
import widgets/shortcuts { Command }
import ../session
import ./typing

type Step = undo | redo

const commands: List<Command<Step>> = [
  Command { id: Step.undo, label: "Undo", keys: "mod+z" },
  Command { id: Step.redo, label: "Redo", keys: "mod+shift+z" },
]

var listener = shortcuts.Listener()

pub fn run_shortcut(key: KeyEvent) {
  step = @listener.press(key, commands) else return
  match step {
    :undo => typing.around_undo(() => session.undo())
    :redo => typing.around_redo(() => session.redo())
  }
}

// A box for a figure gives the shortcuts to the page, where any other keeps them for its own text.
pub fn run_shortcut_in_figure(key: KeyEvent) {
  run_shortcut(KeyEvent { ..key, in_text_field: false })
}

// The browser has one history of typing for all the boxes, and knows nothing of the rehearsal. So
// whether by keys or by a menu, it may only undo words, in the box that she's in.
pub fn confine_browser_undo(handle: EventHandle) {
  change = browser.event_of(handle)?.as<InputEvent>() else return
  if not change.input_type.starts_with("history") { return }
  box = change.target_element else return
  if not box.matches(":focus:not([inputmode=numeric])") { change.prevent_default() }
}
