// Ways for the page tests to work a control with a finger or a mouse.
import test_tabs { BrowserTab, css, open_blank_tab }

pub fn open_phone(browser: Str = "tab") -> BrowserTab {
  tab = open_blank_tab(browser: browser)
  tab.add_touch_screen()
  tab.resize(390, 800)
  tab.visit("/")
  tab
}

pub type Gesture = finger_drag | tap | mouse_drag | click

const thumb = 19.5

// Where the middle of a slider's thumb is, this many percent of the way along.
pub fn along(tab: BrowserTab, slider: Str, percent: Int) -> F64 {
  thumb / 2.0 + (tab.bounding_box(slider).width - thumb) * F64(percent) / 100.0
}

// Takes the mouse to that place, which drags the thumb if its button is down.
pub fn point_along(tab: BrowserTab, slider: Str, percent: Int) {
  tab.point_at(slider, along(tab, slider, percent), 12.0)
}

// A tap or a click goes straight to `to`.
pub fn slide(tab: BrowserTab, gesture: Gesture, slider: Str, from: Int, to: Int) {
  end = along(tab, slider, to)
  start = if gesture is :tap | :click { end } else { along(tab, slider, from) }
  if gesture is :finger_drag | :tap {
    tab.finger_down(slider, start, 12.0)
    if start != end { tab.finger_move(slider, end, 12.0) }
    tab.finger_up()
  } else {
    tab.point_at(slider, start, 12.0)
    tab.pointer_down()
    if start != end { tab.point_at(slider, end, 12.0) }
    tab.pointer_up()
  }
}

pub fn press(tab: BrowserTab, gesture: Gesture, button: Str) {
  if gesture is :finger_drag | :tap { tab.tap(button) } else { tab.click(button) }
}

// Puts a finger on the target at `x`, and moves it so that the page has to scroll: upward, if
// there's room.
pub fn swipe(tab: BrowserTab, target: Str, x: F64, right: F64 = 0.0) {
  tab.finger_down(target, x, 12.0)
  top = tab.bounding_box(css("h1")).y
  down = if tab.bounding_box(target).y > 120.0 { -120.0 } else { 120.0 }
  tab.finger_move(target, x + right, 12.0 + down)
  tab.finger_up()
  expect tab.bounding_box(css("h1")).y != top
}
