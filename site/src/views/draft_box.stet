import ./typing { BoxId }
import ./undo_keys { run_shortcut_in_figure }

// A text box that shows what she's typing in it, and otherwise what's in use.
pub view DraftBox(box: BoxId, in_use: Str, ...input) {
  live typed = typing.text_in(box)
  live is_figure = box is not :name(_)

  <input
    inputmode={if @is_figure { some("numeric") } else { none }}
    value={@typed else in_use}
    on.input={typing.type_in(box, value)}
    on.change={typing.enter()}
    on.blur={typing.enter()}
    on.keydown={if @is_figure { run_shortcut_in_figure(event) }}
    on.keydown.enter={typing.enter()}
    on.keydown.escape={typing.escape(box)}
    ...
  />
}
