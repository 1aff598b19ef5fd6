// Two fingers on the screen at once.
import test_tabs { BrowserTab, css }
import ./gestures { along, open_phone, slide }
import ./reading { marks, weights_in_use }

with test_tabs

const mark = "Gleam & Co mark for Cleaning plan"

// One finger is 40% along the slider, and the other just below and to the right of it.
fn pinch(tab: BrowserTab, slider: Str, lands_first: Bool) {
  x = along(tab, slider, 40)
  tab.focus(slider)
  if lands_first { tab.finger_down(slider, x, 12.0) }
  land_beside(tab, slider, x + 40.0, 44.0)
  if not lands_first { tab.finger_down(slider, x, 12.0) }
  tab.finger_move(slider, x - 70.0, 12.0)
  tab.finger_move(slider, x + 110.0, 44.0, finger: 2)
}

// Puts a second finger on whatever is this far from the slider's corner.
fn land_beside(tab: BrowserTab, slider: Str, x: F64, y: F64) {
  (box, page) = (tab.bounding_box(slider), tab.bounding_box(css(".page")))
  tab.finger_down(css(".page"), box.x + x - page.x, box.y + y - page.y, finger: 2)
}

fn lift_both(tab: BrowserTab) {
  for finger in [1, 2] { tab.finger_up(finger: finger) }
}

fn expect_opening(tab: BrowserTab) {
  expect marks(tab, "violet") == ["10/10", "9/10", "6/10"] and tab.value(mark) == "10"
  expect weights_in_use(tab) == ["40", "30", "15", "15"] and tab.is_disabled("Undo")
}

test "a pinch moves no slider, and a tap works once both fingers have lifted" {
  set_time_limit(240s)
  tab = open_phone()
  for slider in [mark, "Price weight"] {
    for lands_first in [true, false] {
      pinch(tab, slider, lands_first)
      lift_both(tab)
      expect_opening(tab)
    }
  }

  tab.finger_down("Price weight", 150.0, 12.0)
  tab.finger_down("Cleaning plan weight", 190.0, 12.0, finger: 2)
  tab.finger_move("Price weight", 80.0, 12.0)
  tab.finger_move("Cleaning plan weight", 260.0, 12.0, finger: 2)
  lift_both(tab)
  expect_opening(tab)

  pinch(tab, mark, true)
  tab.finger_up(finger: 2)
  tab.finger_move(mark, along(tab, mark, 80), 12.0)
  tab.finger_up()
  expect_opening(tab)

  slide(tab, :tap, "Price weight", 40, 20)
  expect weights_in_use(tab) == ["20", "40", "20", "20"]
}

test "a drag carries on when a second finger lands in the margin" {
  set_time_limit(120s)
  slider = "Price weight"
  tab = open_phone()
  tab.finger_down(slider, along(tab, slider, 40), 12.0)
  tab.finger_move(slider, along(tab, slider, 20), 12.0)
  land_beside(tab, slider, 3.0 - tab.bounding_box(slider).x, 60.0)
  tab.finger_move(slider, along(tab, slider, 0), 12.0)
  lift_both(tab)
  expect weights_in_use(tab) == ["0", "50", "25", "25"]
  tab.click("Undo")
  expect_opening(tab)
}
