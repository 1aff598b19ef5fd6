// Whatever she types, each name can be seen and told from the others.
import test_tabs { css, open_tab }
import ./helpers/editing { add_criterion, expect_refusal, open_editor, rename_bidder, use_weights }
import ./helpers/gestures { open_phone, slide }
import ./helpers/reading { bidders, criteria, weights_in_use }

with test_tabs

test "a new criterion or requirement can't be invisible, or differ only in its spaces" {
  set_time_limit(120s)
  noun = each("criterion", "requirement")
  tab = open_tab("/")
  open_editor(tab)
  for (typed, why) in [
    ("Green  fleet", "You already have “Green fleet”."),
    ("Green\u{a0}fleet", "You already have “Green fleet”."),
    ("\u{200b}", "A name needs 1 to 40 characters."),
  ] {
    tab.type("New {noun}", typed)
    tab.press("enter")
    expect_refusal(tab, why)
  }

  expect tab.stored(:local, "rehearsal") is none
  tab.type("New {noun}", "Greenfleet")
  tab.press("enter")
  expect tab.value("Name of Greenfleet") == "Greenfleet"
}

test "two long names that begin alike are both kept whole, and fit on a phone" {
  set_time_limit(120s)
  (north, south) = ("Westshire Environmental North", "Westshire Environmental South")
  tab = open_phone()
  rename_bidder(tab, 2, north)
  rename_bidder(tab, 3, south)
  expect tab.has_text(css(".also-rans"), "Without it, {south} would win instead of {north}.")
  expect not tab.overflows_horizontally(css("html"))

  // On a narrow card, the name takes more lines.
  tab.resize(1280, 800)
  expect tab.attribute(css(".color-violet .whole-name"), "data-name") == north
  expect tab.bounding_box("Name of bidder 2").height
    > 1.5 * tab.bounding_box("Name of bidder 1").height
  expect not tab.overflows_horizontally(css(".bid"))
}

test "a bidder's name that's taken or too long is refused with a reason, and is no step" {
  set_time_limit(120s)
  tab = open_tab("/")
  for (typed, why) in [
    ("penny  SWEEP", "You already have “Penny Sweep”. Choose a different name."),
    ("x".repeat(41), "A bidder's name can have up to 40 characters."),
  ] {
    for key in ["enter", "tab"] {
      tab.type("Name of bidder 4", typed)
      tab.press(key)
      expect tab.value("Name of bidder 4") == "Dust Devils"
      expect_refusal(tab, why)
    }
  }

  expect tab.is_disabled("Undo") and tab.stored(:local, "rehearsal") is none
  rename_bidder(tab, 4, " {"x".repeat(40)} ")
  expect tab.value("Name of bidder 4") == "x".repeat(40)
}

test "it's used on Enter or on leaving its field, as one step, and Escape drops it" {
  set_time_limit(120s)
  key = each("enter", "tab", "escape")
  tab = open_tab("/")
  tab.type("Name of bidder 1", "Acme")
  expect bidders(tab)[0] == "Penny Sweep" and tab.is_disabled("Undo")
  tab.press(key)
  if key != "escape" {
    expect bidders(tab)[0] == "Acme"
    tab.click("Undo")
  }

  expect tab.value("Name of bidder 1") == "Penny Sweep"
  tab.click(css("h1"))
  expect bidders(tab)[0] == "Penny Sweep" and tab.is_disabled("Undo")
}

test "it's used before a finger moves a slider, too" {
  set_time_limit(120s)
  tab = open_phone()
  tab.type("Name of bidder 2", "Acme")
  slide(tab, :finger_drag, "Price weight", 40, 20)
  tab.click("Undo")
  expect bidders(tab)[1] == "Acme" and weights_in_use(tab) == ["40", "30", "15", "15"]
}

test "a new bidder, or a blank name, gets a number if it would be a repeat" {
  set_time_limit(120s)
  tab = open_tab("/")
  rename_bidder(tab, 4, "Volt Clean")
  tab.click("Add a bidder")
  rename_bidder(tab, 1, "The green firm")
  for number in [2, 3] { rename_bidder(tab, number, "\u{200b} ") }
  rename_bidder(tab, 4, "the violet firm")
  expect_refusal(tab, "You already have “The violet firm”.")
  expect bidders(tab)
    == ["The green firm", "The violet firm", "The green firm (2)", "Volt Clean", "Volt Clean (2)"]
}

test "case is folded in full, look-alikes are let through, and bidders are a group of their own" {
  set_time_limit(120s)
  tab = open_tab("/")
  for name in ["Straße", "STRASSE"] { add_criterion(tab, name) }
  expect_refusal(tab, "You already have “Straße”. Choose a different name.")
  for name in ["Lot O", "Lot 0"] { add_criterion(tab, name) }
  rename_bidder(tab, 1, "Price")
  rename_bidder(tab, 2, "Lot O")
  tab.reload()
  expect criteria(tab)
    == ["Price", "Cleaning plan", "Green fleet", "Local jobs", "Straße", "Lot O", "Lot 0"]
  expect bidders(tab) == ["Price", "Lot O", "Brook & Sons", "Dust Devils"]

  // Six weights now give way, so the small ones can all round up at the large one's expense.
  use_weights(tab, "0 95 1 1 1 1 1")
  for (price, cleaning) in [("47", "48"), ("0", "95")] {
    tab.type("Price weight in percent", price)
    tab.press("enter")
    expect weights_in_use(tab) == [price, cleaning, "1", "1", "1", "1", "1"]
  }
}
