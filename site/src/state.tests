import test_tabs { css, open_tab }
import ./reading { percents, places }

with test_tabs

test "Undo takes back a whole burst of typing, and Redo restores it" {
  tab = open_tab("/")
  expect tab.is_disabled("Undo")
  for typed in ["7", "700", "700000"] { tab.type("Brook & Sons price", typed) }
  tab.click("Undo")
  expect tab.value("Brook & Sons price") == "860,000" and tab.is_disabled("Undo")
  tab.click("Redo")
  expect tab.value("Brook & Sons price") == "700,000" and tab.is_disabled("Redo")
}

test "a drag that touches 100% keeps the proportions, and is one step" {
  tab = open_tab("/")
  width = tab.bounding_box("Price weight").width
  tab.point_at("Price weight", 0.4 * width, 12.0)
  tab.pointer_down()
  for share in [0.7, 1.0, 0.2, 0.0] { tab.point_at("Price weight", share * width, 12.0) }
  tab.pointer_up()
  expect percents(tab) == ["0", "50", "25", "25"]
  tab.press("ctrl+z")
  expect percents(tab) == ["40", "30", "15", "15"] and tab.is_disabled("Undo")
}

test "typing that's abandoned leaves nothing to undo" {
  tab = open_tab("/")
  tab.type("Brook & Sons price", "7")
  tab.press("escape")
  tab.press("tab")
  expect tab.is_disabled("Undo")
}

test "starting over can be undone, and a new change ends Redo" {
  tab = open_tab("/")
  tab.click("Add a bidder")
  tab.click("Start over")
  expect places(tab).size == 4
  tab.click("Undo")
  expect places(tab).size == 5
  tab.type("Price weight", "10")
  expect tab.is_disabled("Redo")
}
