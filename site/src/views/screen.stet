// What's happening on the screen as a whole, which a slider can't tell from its own events.
import browser

// This lasts from when a second finger lands until the last one lifts.
pub var has_several_fingers = false

pub task watch {
  document.on_touchstart(event => @has_several_fingers = event.touches.size > 1, capture: true)
  document.on_touchend(event => note_lift(event), capture: true)
  document.on_touchcancel(event => note_lift(event), capture: true)
}

fn note_lift(event: TouchEvent) {
  if event.touches.is_empty() { @has_several_fingers = false }
}
