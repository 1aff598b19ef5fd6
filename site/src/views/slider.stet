import ../session
import ./typing

// A slider from 0 to `top`. Whatever she was typing is entered first, and her move is then one step.
pub view Slider(position: Int, top: Int, on.move: Int, ...input) {
  fn move(wanted: Int) {
    typing.enter()
    on.move(wanted)
  }

  fn press(pointer: PointerEvent) {
    // The browser reports no move for a press on the thumb, but her typing could take that away.
    if pointer.button == 0 and typing.draft is not none { move(position) }
  }

  <input
    type="range"
    min="0"
    max={top}
    style.--filled="{100 * position / top}%"
    value={position}
    on.input={move(value)}
    on.change={session.settle()}
    on.pointerdown={press(event)}
    on.pointerup={session.settle()}
    ...
  />
}
