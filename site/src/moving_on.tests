// She types in a box, and goes on to another control without pressing Enter.
import test_tabs { css, open_tab }
import ./editing { expect_refusal }
import ./gestures { Gesture, open_phone, press, slide }
import ./reading { locked, weights_in_use }

with test_tabs

test "a typed weight is entered before another weight's slider moves, and each is a step" {
  set_time_limit(120s)
  gesture = Gesture.all[each(0..4)]
  tab = open_phone()
  tab.type("Price weight in percent", "60")
  slide(tab, gesture, "Cleaning plan weight", 30, 50)
  expect weights_in_use(tab) == ["38", "50", "6", "6"]
  expect tab.has_text(css(".result"), "Gleam & Co beats Brook & Sons by 80.1 points to 72.3.")
  tab.click("Undo")
  expect weights_in_use(tab) == ["60", "20", "10", "10"]
  tab.click("Undo")
  expect weights_in_use(tab) == ["40", "30", "15", "15"]
  for _ in 0..2 { tab.click("Redo") }
  press(tab, gesture, "Lock Cleaning plan")
  expect weights_in_use(tab) == ["38", "50", "6", "6"] and locked(tab) == ["Cleaning plan"]
}

test "it's entered or refused before its own slider moves, too" {
  set_time_limit(120s)
  typed = each("60", "abc")
  tab = open_phone()
  tab.type("Price weight in percent", typed)
  slide(tab, :finger_drag, "Price weight", 40, 20)
  if typed == "abc" { expect tab.has_text(css(".toast"), "Price is still 40%.") }
  tab.tap("Lock Price")
  expect weights_in_use(tab) == ["20", "40", "20", "20"] and locked(tab) == ["Price"]
}

test "a press on a slider counts, even at the figure that it showed" {
  set_time_limit(120s)
  tab = open_phone()
  tab.type("Price weight in percent", "60")
  slide(tab, each(Gesture.tap, Gesture.click), "Cleaning plan weight", 30, 30)
  expect weights_in_use(tab) == ["52", "30", "9", "9"]
}

test "a press on a strip counts, though the typed weight redraws the strip" {
  set_time_limit(120s)
  tab = open_phone()
  tab.resize(1280, 800)
  tab.type("Cleaning plan weight in percent", "60")
  press(tab, each(Gesture.tap, Gesture.click), css(".method-lowest_bid .stretch:nth-child(2)"))
  expect weights_in_use(tab) == ["52", "37", "6", "5"]
  tab.click("Undo")
  expect weights_in_use(tab) == ["23", "60", "9", "8"]
}

test "a lock holds the figure in its box, and the typed weight goes as far as it then can" {
  (name, weights): (Text, List<Text>) =
    each(("Price", ["60", "20", "10", "10"]), ("Cleaning plan", ["60", "30", "5", "5"]))

  tab = open_tab("/")
  tab.type("Price weight in percent", "60")
  tab.click("Lock {name}")
  expect weights_in_use(tab) == weights and locked(tab) == [name]
}

test "if that lock leaves the typed weight no room, the page says so" {
  tab = open_tab("/")
  for name in ["Green fleet", "Local jobs"] { tab.click("Lock {name}") }
  tab.type("Price weight in percent", "60")
  tab.click("Lock Cleaning plan")
  expect weights_in_use(tab) == ["40", "30", "15", "15"]
  expect_refusal(tab, "Price is still 40%. The locks leave it no room to move.")
}
