// What's happening on the screen as a whole, which a slider can't tell from its own events.
import browser

// This lasts from when a second finger lands until the last one lifts.
pub var has_several_fingers = false

// The sliders are being scrolled, as they are for a while after a flick.
pub live is_gliding = glide.running

// A glide moves the page far more often than this, even as it slows.
const longest_pause = 200ms

task watch {
  document.on_touchstart(event => @has_several_fingers = event.touches.size > 1, capture: true)
  document.on_touchend(event => note_lift(event), capture: true)
  document.on_touchcancel(event => note_lift(event), capture: true)
  document.on_scroll(event => if carries_sliders(event) { glide() }, capture: true)
  document.on_scrollend(event => if carries_sliders(event) { glide.stop() }, capture: true)

  // Once she has zoomed in, her view can glide while the page stays still. This waits for a finger,
  // since any test that reaches it needs Chromium.
  _ = await document.next_touchstart()
  if window.visual_viewport is some(viewport) { viewport.on_scroll(_ => glide()) }
}

fn note_lift(event: TouchEvent) {
  if event.touches.is_empty() { @has_several_fingers = false }
}

// It's the page that has scrolled, or a part of it with sliders in, and not the text in a box.
fn carries_sliders(scroll: Event) -> Bool {
  part = scroll.target_element else return true
  part.query_selector("[type=range]") is not none
}

// Not every scroll reports its end, so a pause ends one too. A page that was busy hears of more
// scrolling just before its next frame, so it waits for that.
action glide() {
  restart if running

  await sleep(longest_pause)
  _ = await Window.next_frame()
}
