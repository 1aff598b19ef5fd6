import browser
import ../session
import ./screen
import ./typing

// The browser moves a slider as soon as a finger lands on it, before it knows whether that finger
// will scroll the page. So the move waits, as `wanted`, until the finger lifts or goes sideways.
type Touch = idle | undecided(x: F64, y: F64, wanted: Int?) | holding | scrolling

// By the time that a finger has gone this many pixels, the browser has chosen whether to scroll.
const slop = 16.0

// A slider from 0 to `top`. Whatever she was typing is entered first, and her move is then one
// step.
pub view Slider(position: Int, top: Int, on.move: Int, ...input) {
  var touch = Touch.idle

  // The step that's under way is this slider's.
  var has_moved = false

  // The finger landed to stop the page, so it may go on to drag, but it isn't a tap.
  var stopped_glide = false

  fn move(wanted: Int) {
    match @touch {
      // A second finger doesn't interrupt a drag, but two that are down beforehand are a pinch.
      :holding if screen.has_several_fingers and not @has_moved => {}
      :idle | :holding => {
        typing.enter()
        @has_moved = true
        on.move(wanted)
      }
      :undecided(x, y, _) => @touch = :undecided(x, y, wanted)
      :scrolling => {}
    }
  }

  // The browser has moved the thumb already, which mustn't show a move that hasn't been made.
  fn hear(wanted: Int, handle: EventHandle) {
    move(wanted)
    if @has_moved { return }
    slider = browser.event_of(handle)?.target_element?.as<HTMLInputElement>() else return
    slider.value = "{position}"
  }

  fn press(pointer: PointerEvent) {
    can_scroll = pointer.touch or pointer.pen
    @touch = if can_scroll { :undecided(pointer.client_x, pointer.client_y, none) } else { :idle }
    @stopped_glide = can_scroll and screen.is_gliding

    // The browser reports no move for a press on the thumb, but her typing could take that away.
    if pointer.button == 0 and typing.is_waiting { move(position) }
  }

  fn follow(pointer: PointerEvent) {
    :undecided(x, y, _) = @touch else return
    (across, down) = ((pointer.client_x - x).abs(), (pointer.client_y - y).abs())
    if max(across, down) <= slop { return }
    if across > down { take_hold() } else { @touch = :scrolling }
  }

  fn take_hold() {
    :undecided(_, _, wanted) = @touch else return
    @touch = :holding
    if wanted is some(held) { move(held) }
  }

  fn release() {
    if @stopped_glide { @touch = :scrolling } else { take_hold() }
    end_step()
  }

  fn end_touch(handle: EventHandle) {
    lift = browser.event_of(handle)?.as<TouchEvent>() else return
    if lift.target_touches.is_empty() { @touch = :idle }
    end_step()
  }

  fn end_step() {
    if @has_moved { session.settle() }
    @has_moved = false
  }

  <input
    type="range"
    min="0"
    max={top}
    style.--filled="{100 * position / top}%"
    // The browser would take the thumb to a second finger, and drop the drag when that one lifts.
    style.pointer-events={if @touch == :holding and @has_moved { "none" } else { "auto" }}
    value={position}
    on.input={hear(value, event.handle)}
    on.change={end_step()}
    on.pointerdown={press(event)}
    on.pointermove={follow(event)}
    on.pointerup={release()}
    on.pointercancel={@touch = :scrolling}
    // A finger that lands while another is scrolling the page sends no pointer events.
    on.touchstart={if @touch == :idle { @touch = :scrolling }}
    on.touchend={end_touch(event.handle)}
    on.touchcancel={end_touch(event.handle)}
    // A mouse or a pen may be interrupted too, with no end of a touch to follow.
    on.keydown={@touch = :idle}
    ...
  />
}
