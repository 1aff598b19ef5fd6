// On a phone the sliders span the page, so a finger that scrolls it often lands on one.
import random
import test_tabs { BrowserTab, css }
import ./helpers/gestures { along, open_phone, slide, swipe }
import ./helpers/reading { kept, places, scores, weights_in_use }

with test_tabs

const mark = "Gleam & Co mark for Cleaning plan"

test "a swipe from a slider or a strip only scrolls, and a sideways drag still moves a mark" {
  set_time_limit(120s)
  tab = open_phone()
  tab.type("Price weight", "45")
  tab.click("Undo")
  swipe(tab, mark, along(tab, mark, 50))
  swipe(tab, "Price weight", along(tab, "Price weight", 80))
  swipe(tab, css(".method-lowest_bid .stretch:first-child"), 20.0)
  expect tab.value(mark) == "10" and weights_in_use(tab) == ["40", "30", "15", "15"]
  expect tab.is_disabled("Undo")
  if each(true, false) {
    tab.click("Redo")
    expect weights_in_use(tab) == ["45", "27", "14", "14"]
  } else {
    slide(tab, :finger_drag, mark, 100, 50)
    expect tab.value(mark) == "5" and places(tab)[2] == "Winner"
    expect scores(tab)[1..3] == ["59.8", "73.3"]
  }
}

// One of each kind of control, and a place that has none.
const starts: List<Text> = [
  "Price weight",
  "Green fleet weight",
  "Local jobs weight",
  "Cleaning plan weight in percent",
  "Lock Price",
  "Fixed budget",
  "See it without them",
  "Name of bidder 2",
  "Try this price for Brook & Sons",
  "Gleam & Co price",
  mark,
  "Dust Devils mark for Local jobs",
  "Dust Devils has Liability insurance",
  "Add a bidder",
  css(".method-lowest_bid .stretch:first-child"),
  css(".briefing dl"),
]

test "wherever a scroll starts, however it slants and whatever she's typing, it changes nothing" {
  set_time_limit(480s)
  (slant, typed) = each((0.0, none), (0.5, some("60")), (0.9, none))
  var rng = random.new(1)
  tab = open_phone()
  tab.type("Price weight", "45")
  tab.click("Undo")
  if typed is some(text) { tab.type("Price weight in percent", text) }
  (was, shown) = (kept(tab), sliders(tab))
  always(
    () => kept(tab) == was,
    () => for start in starts {
      box = tab.bounding_box(start)
      x = (box.width * (0.1 + 0.8 * rng.float())).floor()
      toward_middle = if box.x + x < 195.0 { 120.0 } else { -120.0 }
      swipe(tab, start, x, right: slant * toward_middle)
      expect sliders(tab) == shown
    },
  )

  // The sliders still listen.
  tab.type(mark, "7")
  expect tab.texts(css(".color-violet .mark"))[0] == "7/10"
}

fn sliders(tab: BrowserTab) -> List<Text> {
  starts.filter(it => it.ends_with(" weight") or it.contains(" mark ")).map(it => tab.value(it))
}

test "a scroll doesn't cut the typing of a price into two steps" {
  set_time_limit(120s)
  tab = open_phone()
  tab.type("Gleam & Co price", "900")
  swipe(tab, mark, along(tab, mark, 50))
  for _ in 0..3 { tab.press("0") }
  expect tab.value("Gleam & Co price") == "900000"
  tab.click("Undo")
  expect tab.value("Gleam & Co price") == "1,150,000" and tab.is_disabled("Undo")
}

test "nor does a second finger that lands on a slider during a scroll move it" {
  set_time_limit(120s)
  tab = open_phone()
  tab.finger_down("Price weight", 200.0, 12.0)
  tab.finger_move("Price weight", 200.0, -30.0)
  tab.finger_down("Local jobs weight", 250.0, 12.0, finger: 2)
  for finger in [2, 1] { tab.finger_up(finger: finger) }
  expect weights_in_use(tab) == ["40", "30", "15", "15"] and tab.is_disabled("Undo")
}

test "the keys still move a slider after a press on it was interrupted" {
  set_time_limit(120s)
  tab = open_phone()
  tab.fire_event("Price weight", "pointercancel")
  tab.press_in("Price weight", "right")
  expect weights_in_use(tab)[0] == "41"
}
