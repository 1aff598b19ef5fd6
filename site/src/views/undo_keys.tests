// Ctrl+Z and Ctrl+Shift+Z, while she's in a box.
import random
import test_tabs { BrowserTab, css, open_tab }
import ../helpers/editing { list_field, open_editor }
import ../helpers/reading { places, seen, weights_in_use }

with test_tabs

const undo = "ctrl+z"
const redo = "ctrl+shift+z"

test "in a weight's box they undo and redo steps, and in a list they leave the weights alone" {
  set_time_limit(120s)
  tab = open_tab("/")
  tab.type("Price weight in percent", "45")
  for key in ["enter", undo] { tab.press(key) }
  expect weights_in_use(tab) == ["40", "30", "15", "15"] and places(tab)[1] == "Winner"
  tab.press(redo)
  expect weights_in_use(tab) == ["45", "27", "14", "14"] and places(tab)[2] == "Winner"
  tab.type("Price weight in percent", "70")
  tab.press(undo)
  expect weights_in_use(tab) == ["45", "27", "14", "14"] and tab.is_disabled("Redo")

  tab.click("Enter all weights")
  tab.type(list_field, "50")
  for _ in 0..4 { tab.press(undo) }
  expect weights_in_use(tab) == ["45", "27", "14", "14"] and tab.value(list_field) == ""
  tab.click(css("h1"))
  expect weights_in_use(tab) == ["45", "27", "14", "14"]
}

test "Redo's keys enter a typed weight first, which leaves nothing to redo" {
  set_time_limit(120s)
  tab = open_tab("/")
  tab.type("Price weight in percent", "45")
  tab.press("enter")
  tab.click("Undo")
  tab.type("Price weight in percent", "60")
  tab.press(redo)
  expect weights_in_use(tab) == ["60", "20", "10", "10"] and tab.is_disabled("Redo")
  tab.press(undo)
  expect weights_in_use(tab) == ["40", "30", "15", "15"] and tab.is_disabled("Undo")
}

test "in a price or the budget they undo and redo the whole figure, entered or not" {
  set_time_limit(120s)
  (box, was) = each(("Gleam & Co price", "1,150,000"), ("Yearly budget", "1,200,000"))
  tab = open_tab("/")
  tab.click("Fixed budget")
  tab.type(box, "900000")
  if each(false, true) { tab.press("enter") }
  tab.press(undo)
  expect tab.value(box) == was and tab.has_text(css(".briefing"), "£{was}")
  tab.press(redo)
  expect tab.value(box) == "900,000" and tab.has_text(css(".briefing"), "£900,000")
}

const weight_boxes: List<Text> = ["Price weight in percent", "Green fleet weight in percent"]
const price_boxes: List<Text> = ["Gleam & Co price", "Yearly budget"]

fn seen_with_steps(tab: BrowserTab) -> (List<Text>, Bool, Bool) {
  (seen(tab), tab.is_enabled("Undo"), tab.is_enabled("Redo"))
}

// It opens with the budget's box showing, and with nothing to undo.
fn open_with_budget(browser: Str) -> BrowserTab {
  tab = open_tab("/", browser: browser)
  tab.click("Fixed budget")
  tab.reload()
  tab
}

test "whatever she has typed, the keys in a figure's box do what the buttons do" {
  set_time_limit(480s)
  var rng = random.new(each(1, 2))
  (keys, buttons) = (open_with_budget("keys"), open_with_budget("buttons"))
  for _ in 0..14 {
    is_weight = rng.chance(0.5)
    box = (if is_weight { weight_boxes } else { price_boxes })[rng.below(2)]
    figure = if is_weight { rng.below(101) } else { 900_000 + rng.below(300_000) }
    typed = if rng.chance(0.85) { "{figure}" } else { "{figure}x" }
    is_entered = rng.chance(0.5)
    keys.type(box, typed)
    if is_entered { keys.press("enter") }

    for count in 0..1 + rng.below(3) {
      (key, button) = if rng.chance(0.6) { (undo, "Undo") } else { (redo, "Redo") }
      keys.press(key)
      is_dropped = count == 0 and key == undo and is_weight and not is_entered
      if count == 0 and not is_dropped {
        buttons.type(box, typed)
        buttons.press("enter")
      }

      if not is_dropped and buttons.is_enabled(button) { buttons.click(button) }
      expect seen_with_steps(keys) == seen_with_steps(buttons)
    }
  }
}

test "however often they're pressed in another box, no figure changes" {
  set_time_limit(240s)

  // Each figure is typed just as the page would write it, or the browser would forget the typing.
  (box, typed, other): (Text, Text, Text) = each(
    ("Gleam & Co price", "1,000,000", list_field),
    ("Yearly budget", "999", "Name of bidder 1"),
    ("Price weight in percent", "25", "Name of bidder 1"),
    ("Green fleet weight in percent", "25", "Name of Local jobs"),
    ("Gleam & Co price", "999", "New requirement"),
  )

  tab = open_with_budget("tab")
  tab.type(box, typed)
  tab.press("enter")
  was = seen_with_steps(tab)
  tab.click("Enter all weights")
  if other is "Name of Local jobs" | "New requirement" { open_editor(tab) }
  tab.focus(other)
  for key in [undo, undo, redo, redo] {
    tab.press(key)
    expect tab.is_focused(other) and seen_with_steps(tab) == was
  }
}
