import browser
import ../session
import ./screen
import ./touch { Touch }
import ./typing

// A slider from 0 to `top`. Whatever she was typing is entered first, and her move is then one
// step.
pub view Slider(position: Int, top: Int, on.move: Int, ...input) {
  var touch = Touch()

  fn offer_move(wanted: Int) {
    if not @touch.admit(wanted, screen.has_several_fingers) { return }
    typing.enter()
    on.move(wanted)
  }

  // The browser has moved the thumb already, which mustn't show a move that hasn't been made.
  fn move_or_put_thumb_back(wanted: Int, handle: EventHandle) {
    offer_move(wanted)
    if @touch.has_moved { return }
    slider = browser.event_of(handle)?.target_element?.as<HTMLInputElement>() else return
    slider.value = "{position}"
  }

  fn press(pointer: PointerEvent) {
    if pointer.touch or pointer.pen {
      @touch.land(pointer.client_x, pointer.client_y, stopped_glide: screen.is_gliding)
    } else {
      @touch.forget_finger()
    }

    // The browser reports no move for a press on the thumb, but her typing could take that away.
    if pointer.button == 0 and typing.is_waiting { offer_move(position) }
  }

  fn follow(pointer: PointerEvent) {
    if not @touch.is_undecided() { return }  // A passing mouse needn't redraw the slider.
    if @touch.go_to(pointer.client_x, pointer.client_y) is some(held) { offer_move(held) }
  }

  fn release() {
    if @touch.lift() is some(held) { offer_move(held) }
    end_step()
  }

  fn end_touch(handle: EventHandle) {
    lift = browser.event_of(handle)?.as<TouchEvent>() else return
    if lift.target_touches.is_empty() { @touch.forget_finger() }
    end_step()
  }

  // A slider that hasn't moved leaves the step alone, since it may be a price that she's typing.
  fn end_step() {
    if @touch.has_moved { session.settle() }
    @touch.end_step()
  }

  <input
    type="range"
    min="0"
    max={top}
    style.--filled="{100 * position / top}%"
    // The browser would take the thumb to a second finger, and drop the drag when that one lifts.
    style.pointer-events={if @touch.is_dragging() { "none" } else { "auto" }}
    value={position}
    on.input={move_or_put_thumb_back(value, event.handle)}
    on.change={end_step()}
    on.pointerdown={press(event)}
    on.pointermove={follow(event)}
    on.pointerup={release()}
    on.pointercancel={@touch.interrupt()}
    on.touchstart={@touch.ignore_unless_landed()}
    on.touchend={end_touch(event.handle)}
    on.touchcancel={end_touch(event.handle)}
    // A mouse or a pen may be interrupted too, with no end of a touch to follow.
    on.keydown={@touch.forget_finger()}
    ...
  />
}
