// She types in a box, and goes on to another control without pressing Enter.
import random { Rng }
import test_tabs { BrowserTab, css, open_tab }
import ./helpers/editing { expect_refusal }
import ./helpers/gestures { Gesture, open_phone, press, slide }
import ./helpers/reading { label, locked, sample_criteria, seen, weights_in_use }

with test_tabs

test "a typed weight is entered before another weight's slider moves, and each is a step" {
  set_time_limit(120s)
  gesture = Gesture.all[each(0..4)]
  tab = open_phone()
  tab.type("Price weight in percent", "60")
  slide(tab, gesture, "Cleaning plan weight", 30, 50)
  expect weights_in_use(tab) == ["38", "50", "6", "6"]
  expect tab.has_text(css(".result"), "Gleam & Co beats Brook & Sons by 80.1 points to 72.3.")
  tab.click("Undo")
  expect weights_in_use(tab) == ["60", "20", "10", "10"]
  tab.click("Undo")
  expect weights_in_use(tab) == ["40", "30", "15", "15"]
  for _ in 0..2 { tab.click("Redo") }
  press(tab, gesture, "Lock Cleaning plan")
  expect weights_in_use(tab) == ["38", "50", "6", "6"] and locked(tab) == ["Cleaning plan"]
}

test "it's entered or refused before its own slider moves, too" {
  set_time_limit(120s)
  typed = each("60", "abc")
  tab = open_phone()
  tab.type("Price weight in percent", typed)
  slide(tab, :finger_drag, "Price weight", 40, 20)
  if typed == "abc" { expect tab.has_text(css(".toast"), "Price is still 40%.") }
  tab.tap("Lock Price")
  expect weights_in_use(tab) == ["20", "40", "20", "20"] and locked(tab) == ["Price"]
}

test "a press on a slider counts, even at the figure that it showed" {
  set_time_limit(120s)
  tab = open_phone()
  tab.type("Price weight in percent", "60")
  slide(tab, each(Gesture.tap, Gesture.click), "Cleaning plan weight", 30, 30)
  expect weights_in_use(tab) == ["52", "30", "9", "9"]
}

test "a press on a strip counts, though the typed weight redraws the strip" {
  set_time_limit(120s)
  tab = open_phone()
  tab.resize(1280, 800)
  tab.type("Cleaning plan weight in percent", "60")
  press(tab, each(Gesture.tap, Gesture.click), css(".method-lowest_bid .stretch:nth-child(2)"))
  expect weights_in_use(tab) == ["52", "37", "6", "5"]
  tab.click("Undo")
  expect weights_in_use(tab) == ["23", "60", "9", "8"]
}

test "a lock holds the figure in its box, and the typed weight goes as far as it then can" {
  (name, weights): (Text, List<Text>) =
    each(("Price", ["60", "20", "10", "10"]), ("Cleaning plan", ["60", "30", "5", "5"]))

  tab = open_tab("/")
  tab.type("Price weight in percent", "60")
  tab.click("Lock {name}")
  expect weights_in_use(tab) == weights and locked(tab) == [name]
}

test "if that lock leaves the typed weight no room, the page says so" {
  tab = open_tab("/")
  for name in ["Green fleet", "Local jobs"] { tab.click("Lock {name}") }
  tab.type("Price weight in percent", "60")
  tab.click("Lock Cleaning plan")
  expect weights_in_use(tab) == ["40", "30", "15", "15"]
  expect_refusal(tab, "Price is still 40%. The locks leave it no room to move.")
}

fn expect_alike(hasty: BrowserTab, careful: BrowserTab) {
  expect seen(hasty) == seen(careful)
  expect hasty.texts(css(".toast")) == careful.texts(css(".toast"))
}

fn draw_typing(edit rng: Rng) -> (Text, Text) {
  is_good = rng.chance(0.8)
  if rng.chance(0.6) {
    box = "{label(sample_criteria[rng.below(4)])} weight in percent"
    (box, if is_good { "{rng.below(101)}" } else { "abc" })
  } else {
    box = ["Brook & Sons price", "Yearly budget"][rng.below(2)]
    (box, if is_good { "{800_000 + rng.below(500_000)}" } else { "90000o" })
  }
}

test "whatever she types and however she goes on, it's as if she'd pressed Enter first" {
  set_time_limit(480s)
  var rng = random.new(each(1, 2))
  (hasty, careful) = (open_phone("hasty"), open_phone("careful"))
  for tab in [hasty, careful] { tab.click("Fixed budget") }
  for round in 0..12 {
    (box, typed) = draw_typing(edit rng)
    for tab in [hasty, careful] { tab.type(box, typed) }
    careful.press("enter")

    gesture = Gesture.all[round % 4]
    (from, to) = (rng.below(11), rng.below(11))
    match round % 3 {
      0 => {
        stretch = css(".method-fixed_budget .stretch:last-of-type")
        offer = hasty.attribute(stretch, "data-tip") else panic("it names its percentage")
        press(hasty, gesture, stretch)
        careful.type("Price weight", offer.trim_prefix("Try ").cut('%').0)
      }
      1 => {
        slider = "Gleam & Co mark for {label(sample_criteria[1 + rng.below(3)])}"
        slide(hasty, gesture, slider, 10 * from, 10 * to)
        careful.type(slider, "{to}")
      }
      else => {
        slider = "{label(sample_criteria[rng.below(4)])} weight"
        slide(hasty, gesture, slider, 10 * from, 10 * to)
        careful.type(slider, "{10 * to}")
      }
    }

    expect_alike(hasty, careful)
    for tab in [hasty, careful] {
      if tab.is_visible(css(".toast")) { tab.click(css(".toast button")) }
    }
  }

  // The steps were the same too. The first of them showed the budget.
  loop {
    for tab in [hasty, careful] { tab.click("Undo") }
    expect hasty.is_enabled("Undo") == careful.is_enabled("Undo")
    if hasty.is_disabled("Undo") { break }
    expect_alike(hasty, careful)
  }
}

test "whatever she has typed, a lock holds the figure that its box showed" {
  set_time_limit(240s)
  var rng = random.new(1)
  tab = open_tab("/")
  for _ in 0..16 {
    tab.type("{label(sample_criteria[rng.below(4)])} weight in percent", "{rng.below(101)}")
    name = label(sample_criteria[rng.below(4)])
    shown = tab.value("{name} weight in percent")
    press(tab, Gesture.all[rng.below(4)], "Lock {name}")
    expect locked(tab) == [name] and tab.value("{name} weight") == shown
    tab.click("Lock {name}")
  }
}
