// On a phone the sliders span the page, so a finger that scrolls it often lands on one.
import test_tabs { css }
import ./gestures { along, open_phone, slide, swipe }
import ./reading { places, scores, weights_in_use }

with test_tabs

const mark = "Gleam & Co mark for Cleaning plan"

test "a swipe from a slider or a strip only scrolls, and a sideways drag still moves a mark" {
  set_time_limit(120s)
  tab = open_phone()
  tab.type("Price weight", "45")
  tab.click("Undo")
  swipe(tab, mark, along(tab, mark, 50))
  swipe(tab, "Price weight", along(tab, "Price weight", 80))
  swipe(tab, css(".method-lowest_bid .stretch:first-child"), 20.0)
  expect tab.value(mark) == "10" and weights_in_use(tab) == ["40", "30", "15", "15"]
  expect tab.is_disabled("Undo")
  if each(true, false) {
    tab.click("Redo")
    expect weights_in_use(tab) == ["45", "27", "14", "14"]
  } else {
    slide(tab, :finger_drag, mark, 100, 50)
    expect tab.value(mark) == "5" and places(tab)[2] == "Winner"
    expect scores(tab)[1..3] == ["59.8", "73.3"]
  }
}
