// Ctrl+Z and Ctrl+Shift+Z, while she's in a box.
import test_tabs { css, open_tab }
import ./editing { list_field }
import ./reading { places, weights_in_use }

with test_tabs

const undo = "ctrl+z"
const redo = "ctrl+shift+z"

test "in a weight's box they undo and redo steps, and in a list they leave the weights alone" {
  set_time_limit(120s)
  tab = open_tab("/")
  tab.type("Price weight in percent", "45")
  for key in ["enter", undo] { tab.press(key) }
  expect weights_in_use(tab) == ["40", "30", "15", "15"] and places(tab)[1] == "Winner"
  tab.press(redo)
  expect weights_in_use(tab) == ["45", "27", "14", "14"] and places(tab)[2] == "Winner"
  tab.type("Price weight in percent", "70")
  tab.press(undo)
  expect weights_in_use(tab) == ["45", "27", "14", "14"] and tab.is_disabled("Redo")

  tab.click("Enter all weights")
  tab.type(list_field, "50")
  for _ in 0..4 { tab.press(undo) }
  expect weights_in_use(tab) == ["45", "27", "14", "14"] and tab.value(list_field) == ""
  tab.click(css("h1"))
  expect weights_in_use(tab) == ["45", "27", "14", "14"]
}

test "in a price or the budget they undo and redo the whole figure, entered or not" {
  set_time_limit(120s)
  (box, was) = each(("Gleam & Co price", "1,150,000"), ("Yearly budget", "1,200,000"))
  tab = open_tab("/")
  tab.click("Fixed budget")
  tab.type(box, "900000")
  if each(false, true) { tab.press("enter") }
  tab.press(undo)
  expect tab.value(box) == was and tab.has_text(css(".briefing"), "£{was}")
  tab.press(redo)
  expect tab.value(box) == "900,000" and tab.has_text(css(".briefing"), "£900,000")
}
