import test_tabs { BrowserTab, css, open_tab }
import ../helpers/editing { add_criterion, list_field, remove, use_weights }
import ../helpers/gestures { Gesture, open_phone, slide }
import ../helpers/reading {
  locked, note_says, percents, places, price_tags, scores, winning_prices,
}

with test_tabs

const opening: List<Text> = ["40", "30", "15", "15"]

fn complaints(tab: BrowserTab) -> List<Text> { tab.texts(css(".all-weights [role=alert], .toast")) }

fn order(tab: BrowserTab) -> List<Text> { tab.texts(css(".all-weights li")) }

test "a list waits for Enter, and is then one step that's saved" {
  set_time_limit(120s)
  tab = open_tab("/")
  expect not tab.is_visible(list_field)
  tab.click("Enter all weights")
  tab.type(list_field, "50, 30, 5, 15")
  tab.press("tab")
  expect percents(tab) == opening and tab.is_disabled("Undo")
  tab.press_in(list_field, "enter")
  expect percents(tab) == ["50", "30", "5", "15"] and not tab.is_visible(list_field)
  expect tab.has_text(css(".findings"), "Brook & Sons beats Gleam & Co by 74.7 points to 71.3.")
  expect price_tags(tab)[2].starts_with("Still wins") and winning_prices(tab)[2] == "£946,015"
  expect tab.is_visible("No also-ran decides who wins")
  tab.click("Undo")
  expect percents(tab) == opening and scores(tab) == ["61.0", "74.8", "73.3", "–"]
  expect tab.is_disabled("Undo")
  tab.click("Redo")
  expect percents(tab) == ["50", "30", "5", "15"]
  tab.reload()
  expect percents(tab) == ["50", "30", "5", "15"] and scores(tab)[2] == "74.7"
}

test "a list may be pasted with slashes or percent signs, or from a spreadsheet" {
  set_time_limit(120s)
  tab = open_tab("/")
  for pasted in [
    "50/30/5/15", " 50% 30 % 5% 15%, ", "50\t30\t5\t15", "50\n30\n5\n15\n",
    "50\r\n30\r\n5\r\n15\r\n",
  ] {
    tab.click("Enter all weights")
    tab.paste(list_field, pasted)
    expect percents(tab) == opening
    tab.press("enter")
    expect percents(tab) == ["50", "30", "5", "15"]
    tab.press("ctrl+z")
  }

  use_weights(tab, "0 0 0 100")
  expect scores(tab)[2] == "90.0" and winning_prices(tab)[2] == "Any price"
}

test "a spreadsheet's percentages are used if they're whole, and never rounded" {
  set_time_limit(120s)
  tab = open_tab("/")
  tab.click("Enter all weights")
  tab.paste(list_field, "50.00%\t30.00%\t5.00%\t15.00%")
  tab.press("enter")
  expect percents(tab) == ["50", "30", "5", "15"]
  expect tab.has_text(css(".findings"), "Brook & Sons beats Gleam & Co by 74.7 points to 71.3.")
  for (typed, quoted) in [("50, 30, 7.50, 12.50", "7.50"), ("101.0, 0, 0, 0", "101.0")] {
    use_weights(tab, typed)
    expect complaints(tab) == ["“{quoted}” isn't a whole number from 0 to 100."]
    expect percents(tab) == ["50", "30", "5", "15"]
  }
}

fn go_to(tab: BrowserTab, target: Str, key: Str) {
  for _ in 0..40 {
    if not tab.is_focused(target) { tab.press(key) }
  }

  expect tab.is_focused(target)
}

fn key_in(tab: BrowserTab, text: Str) {
  tab.type(css(":focus"), text)
  tab.press("enter")
}

test "seven weights are entered exactly, by keyboard alone, and on a phone" {
  set_time_limit(240s)
  tab = open_tab("/")
  tab.resize(each(390, 1280), 800)
  go_to(tab, "Edit criteria and requirements", "tab")
  tab.press("enter")
  go_to(tab, "New criterion", "tab")
  for name in ["Social value", "Mobilisation", "Reporting"] { key_in(tab, name) }
  tab.press("escape")
  go_to(tab, "Enter all weights", "shift+tab")
  tab.press("enter")
  expect not tab.overflows_horizontally(css("html, .controls, .panel"))
  key_in(tab, "40,20,10,5,10,10,5")
  expect percents(tab) == ["40", "20", "10", "5", "10", "10", "5"]
  expect places(tab)[2] == "Winner" and winning_prices(tab)[2] == "£860,189"
  expect tab.is_focused("Enter all weights") and not tab.overflows_horizontally(css("html"))
}

test "the list follows her own order of criteria" {
  set_time_limit(120s)
  tab = open_tab("/")
  remove(tab, "Cleaning plan")
  add_criterion(tab, "Social value")
  tab.click("Enter all weights")
  expect order(tab) == ["Price", "Green fleet", "Local jobs", "Social value"]
  use_weights(tab, "60 25 5 10")
  expect note_says(
    tab,
    "The weights are: Price 60%, Green fleet 25%, Local jobs 5%, Social value 10%.",
  )
  expect places(tab)[0] == "Winner" and scores(tab)[0] == "74.0"
  expect winning_prices(tab)[0] == "£709,500"
}

const bad_lists: List<(Text, Text)> = [
  ("50, 30, 7.5, 12.5", "“7.5” isn't a whole number from 0 to 100."),
  ("60, -10, 30, 20", "“-10” isn't a whole number from 0 to 100."),
  ("101, 0, 0, 0", "“101” isn't a whole number from 0 to 100."),
  ("fifty, 50", "“fifty” isn't a whole number from 0 to 100."),
  ("60/40", "The list needs 4 weights, and has 2."),
  ("50, 30, 5, 15, 0", "The list needs 4 weights, and has 5."),
  ("", "The list needs 4 weights, and has none."),
  ("50, 30, 5, 10", "The list makes 95%, and needs to make 100%."),
  ("50, 30, 15, 15", "The list makes 110%, and needs to make 100%."),
]

test "a list that can't be used gets one reason, keeps its text, and is no step" {
  set_time_limit(120s)
  tab = open_tab("/")
  for (typed, why) in bad_lists {
    use_weights(tab, typed)
    expect complaints(tab) == [why]
      and tab.value(list_field) == typed
      and tab.is_focused(list_field)
    expect percents(tab) == opening and tab.is_disabled("Undo")
  }

  expect tab.stored(:local, "rehearsal") is none
  tab.type(list_field, "50, 30, 5, 15")
  expect complaints(tab) == []
  tab.press("enter")
  expect percents(tab) == ["50", "30", "5", "15"]
}

test "after a list, the others give way from its values" {
  tab = open_tab("/")
  tab.type("Price weight", "100")
  use_weights(tab, "50, 30, 5, 15")
  tab.type("Price weight", "60")
  expect percents(tab) == ["60", "24", "4", "12"]
}

test "a list that matches the weights in use is no step, and leaves Redo" {
  tab = open_tab("/")
  tab.type("Price weight", "45")
  tab.click("Undo")
  use_weights(tab, "40, 30, 15, 15")
  expect complaints(tab) == [] and tab.is_disabled("Undo")
  tab.click("Redo")
  expect percents(tab)[0] == "45"
}

test "Escape drops what she typed" {
  tab = open_tab("/")
  tab.click("Enter all weights")
  for focused in [list_field, "Use these weights"] {
    tab.type(list_field, "25, 25, 25, 25")
    tab.press_in(focused, "escape")
    expect percents(tab) == opening and tab.is_disabled("Undo")
    expect tab.is_focused("Enter all weights")
    tab.press("enter")
    expect tab.value(list_field) == ""
  }
}

test "a list can't move a locked weight, and waits while she unlocks it" {
  set_time_limit(120s)
  tab = open_tab("/")
  for name in ["Price", "Cleaning plan", "Green fleet"] { tab.click("Lock {name}") }
  use_weights(tab, "50, 30, 5, 15")
  expect complaints(tab)
    == ["A locked weight can't move. Keep Price at 40% and Green fleet at 15%, or unlock them."]
  tab.click("Lock Price")
  expect complaints(tab) == []
  tab.click("Use these weights")
  expect complaints(tab) == ["A locked weight can't move. Keep Green fleet at 15%, or unlock it."]
  tab.click("Lock Green fleet")
  expect percents(tab) == opening
  tab.click("Use these weights")
  expect percents(tab) == ["50", "30", "5", "15"] and locked(tab) == ["Cleaning plan"]
}

test "a list that's being typed is held to what another tab has done meanwhile" {
  set_time_limit(120s)
  (first, second) = (open_tab("/"), open_tab("/"))
  first.click("Enter all weights")
  first.type(list_field, "50, 30, 5, 15")
  add_criterion(second, "Noise")
  first.press_in(list_field, "enter")
  expect complaints(first) == ["The list needs 5 weights, and has 4."]
    and order(first)[4] == "Noise"
  use_weights(first, "50, 30, 5, 10, 5")
  expect percents(second) == ["50", "30", "5", "10", "5"]
}

test "a list waits in its box while she drags a weight, and is then a step of its own" {
  set_time_limit(120s)
  tab = open_phone()
  tab.click("Enter all weights")
  tab.type(list_field, "60,0 40,0")
  slide(tab, each(Gesture.mouse_drag, Gesture.finger_drag), "Price weight", 40, 20)
  expect percents(tab) == ["20", "40", "20", "20"] and tab.value(list_field) == "60,0 40,0"
  tab.click("Use these weights")
  expect percents(tab) == ["60", "0", "40", "0"] and scores(tab) == ["72.0", "69.4", "68.7", "–"]
  tab.click("Undo")
  expect percents(tab) == ["20", "40", "20", "20"]
}
