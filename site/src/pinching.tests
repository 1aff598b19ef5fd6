// Two fingers on the screen at once.
import random { Rng }
import test_tabs { BrowserTab, css }
import ./helpers/gestures { along, open_phone, slide }
import ./helpers/reading { kept, marks, weights_in_use }

with test_tabs

const mark = "Gleam & Co mark for Cleaning plan"

// One finger is 40% along the slider, and the other just below and to the right of it.
fn pinch(tab: BrowserTab, slider: Str, lands_first: Bool) {
  x = along(tab, slider, 40)
  tab.focus(slider)
  if lands_first { tab.finger_down(slider, x, 12.0) }
  land_beside(tab, slider, x + 40.0, 44.0)
  if not lands_first { tab.finger_down(slider, x, 12.0) }
  tab.finger_move(slider, x - 70.0, 12.0)
  tab.finger_move(slider, x + 110.0, 44.0, finger: 2)
}

// Puts a second finger on whatever is this far from the slider's corner.
fn land_beside(tab: BrowserTab, slider: Str, x: F64, y: F64) {
  (box, page) = (tab.bounding_box(slider), tab.bounding_box(css(".page")))
  tab.finger_down(css(".page"), box.x + x - page.x, box.y + y - page.y, finger: 2)
}

fn lift_both(tab: BrowserTab) {
  for finger in [1, 2] { tab.finger_up(finger: finger) }
}

fn expect_opening(tab: BrowserTab) {
  expect marks(tab, "violet") == ["10/10", "9/10", "6/10"] and tab.value(mark) == "10"
  expect weights_in_use(tab) == ["40", "30", "15", "15"] and tab.is_disabled("Undo")
}

test "a pinch moves no slider, and a tap works once both fingers have lifted" {
  set_time_limit(240s)
  tab = open_phone()
  for slider in [mark, "Price weight"] {
    for lands_first in [true, false] {
      pinch(tab, slider, lands_first)
      expect_opening(tab)
      lift_both(tab)
      expect_opening(tab)
    }
  }

  tab.finger_down("Price weight", 150.0, 12.0)
  tab.finger_down("Cleaning plan weight", 190.0, 12.0, finger: 2)
  tab.finger_move("Price weight", 80.0, 12.0)
  tab.finger_move("Cleaning plan weight", 260.0, 12.0, finger: 2)
  lift_both(tab)
  expect_opening(tab)

  pinch(tab, mark, true)
  tab.finger_up(finger: 2)
  tab.finger_move(mark, along(tab, mark, 80), 12.0)
  tab.finger_up()
  expect_opening(tab)

  slide(tab, :tap, "Price weight", 40, 20)
  expect weights_in_use(tab) == ["20", "40", "20", "20"]
}

test "a drag carries on when a second finger lands in the margin" {
  set_time_limit(120s)
  slider = "Price weight"
  tab = open_phone()
  tab.finger_down(slider, along(tab, slider, 40), 12.0)
  tab.finger_move(slider, along(tab, slider, 20), 12.0)
  land_beside(tab, slider, 3.0 - tab.bounding_box(slider).x, 60.0)
  tab.finger_move(slider, along(tab, slider, 0), 12.0)
  lift_both(tab)
  expect weights_in_use(tab) == ["0", "50", "25", "25"]
  tab.click("Undo")
  expect_opening(tab)
}

// Where a second finger may land, when the first is on Price's slider.
const landings: List<Text> = [
  "Price weight",
  "Cleaning plan weight",
  "Green fleet weight in percent",
  "Lock Price",
  css(".weights h2"),
]

fn draw_x(edit rng: Rng, tab: BrowserTab, target: Str) -> F64 {
  (tab.bounding_box(target).width * (0.1 + 0.8 * rng.float())).floor()
}

test "whatever two fingers do once both are down, and whatever she's typing, it changes nothing" {
  set_time_limit(480s)
  (seed, typed) = each((1, none), (2, some("60")))
  var rng = random.new(seed)
  tab = open_phone()
  tab.type("Price weight", "45")
  tab.click("Undo")
  if typed is some(text) { tab.type("Price weight in percent", text) }
  was = kept(tab)
  always(
    () => kept(tab) == was,
    () => for round in 0..2 * landings.size {
      var targets: List<Text> = ["Price weight", landings[round / 2]], is_down = [false, false]
      if round % 2 == 1 { targets.reverse() }

      // Both land. Then either may go sideways, or lift and land again while the other stays.
      for step in 0..8 {
        at = if step < 2 { step } else { rng.below(2) }
        (target, finger) = (targets[at], at + 1)
        x = draw_x(edit rng, tab, target)
        if not is_down[at] {
          tab.finger_down(target, x, 12.0, finger: finger)
          is_down[at] = true
        } else if is_down[1 - at] and rng.chance(0.4) {
          tab.finger_up(finger: finger)
          is_down[at] = false
        } else {
          tab.finger_move(target, x, 12.0, finger: finger)
        }
      }

      for at in 0..2 {
        if is_down[at] { tab.finger_up(finger: at + 1) }
      }

      expect tab.value("Price weight") == "40" and tab.value("Cleaning plan weight") == "30"
      expect tab.value("Price weight in percent") == (typed else "40")
    },
  )

  // One finger still works.
  slide(tab, :finger_drag, "Price weight", 40, 20)
  expect weights_in_use(tab) == ["20", "40", "20", "20"]
}

test "a finger that has gone sideways, but hasn't moved its slider yet, can still join a pinch" {
  set_time_limit(120s)
  tab = open_phone()
  top = along(tab, mark, 100)
  tab.finger_down(mark, top - 10.0, 12.0)
  tab.finger_move(mark, top + 12.0, 12.0)
  land_beside(tab, mark, 60.0, -30.0)
  tab.finger_move(mark, along(tab, mark, 50), 12.0)
  lift_both(tab)
  expect_opening(tab)
}

test "wherever a second finger lands during a drag, the drag goes on alone, as one step" {
  set_time_limit(480s)
  var rng = random.new(1)
  slider = "Price weight"
  tab = open_phone()
  for target in landings {
    for moves in [false, true] {
      tab.finger_down(slider, along(tab, slider, 40), 12.0)
      tab.finger_move(slider, along(tab, slider, 20), 12.0)
      (box, from) = (tab.bounding_box(target), tab.bounding_box(slider))
      (x, y) = (box.x - from.x, box.y - from.y + 12.0)
      land_beside(tab, slider, x + draw_x(edit rng, tab, target), y)
      if moves {
        tab.finger_move(slider, x + draw_x(edit rng, tab, target), y, finger: 2)
      }

      expect weights_in_use(tab) == ["20", "40", "20", "20"]
      tab.finger_move(slider, along(tab, slider, 60), 12.0)
      tab.finger_up(finger: 2)
      expect weights_in_use(tab) == ["60", "20", "10", "10"]
      tab.finger_move(slider, along(tab, slider, 0), 12.0)
      tab.finger_up()
      expect weights_in_use(tab) == ["0", "50", "25", "25"]
      tab.click("Undo")
      expect_opening(tab)
    }
  }
}
