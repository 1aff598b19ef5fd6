import random
import test_tabs { css, open_tab }
import ../helpers/reading { percents, places, price_tags, scores, winning_prices }

with test_tabs

test "moving a weight moves the others, and rescores the cards" {
  tab = open_tab("/")
  tab.type("Price weight", "60")
  expect percents(tab) == ["60", "20", "10", "10"] and tab.is_visible("100% in all")
  expect scores(tab) == ["74.0", "68.4", "73.7", "–"]
  expect places(tab) == ["Winner", "3rd", "2nd", "Ruled out"]
}

test "a locked weight holds, and a slider stops where the locks say" {
  tab = open_tab("/")
  tab.click("Lock Cleaning plan")
  expect tab.is_disabled("Cleaning plan weight")
    and tab.is_disabled("Cleaning plan weight in percent")
  tab.type("Price weight", "90")
  tab.type("Price weight", "95")
  expect percents(tab) == ["70", "30", "0", "0"] and tab.value("Price weight") == "70"
  expect tab.is_visible("The unlocked weights have 70% to share between them.")
}

test "the last unlocked weight can't be moved until another is freed" {
  tab = open_tab("/")
  for label in ["Cleaning plan", "Green fleet", "Local jobs"] { tab.click("Lock {label}") }
  expect tab.is_disabled("Price weight")
  tab.click("Lock Local jobs")
  tab.type("Price weight", "50")
  expect percents(tab) == ["50", "30", "15", "5"]
}

test "a typed weight is kept within range, and nonsense changes nothing" {
  tab = open_tab("/")
  tab.type("Price weight in percent", "lots")
  tab.press("tab")
  expect percents(tab) == ["40", "30", "15", "15"]
  tab.type("Price weight in percent", "250")
  tab.press("enter")
  expect percents(tab) == ["100", "0", "0", "0"]
}

test "a typed weight may have a percent sign" {
  tab = open_tab("/")
  tab.type("Price weight in percent", each("60%", " 60 % "))
  tab.press("enter")
  expect percents(tab) == ["60", "20", "10", "10"]
  expect places(tab)[0] == "Winner" and scores(tab)[0] == "74.0"
  tab.type("Price weight in percent", "120%")
  tab.press("enter")
  expect percents(tab) == ["100", "0", "0", "0"]
  tab.click("Undo")
  expect percents(tab) == ["60", "20", "10", "10"]
}

test "typing a weight as it stands isn't a move, so the others keep their proportions" {
  tab = open_tab("/")
  tab.type("Price weight", "100")
  tab.type("Cleaning plan weight in percent", "0")
  tab.type("Price weight", "40")
  expect percents(tab) == ["40", "30", "15", "15"]
}

test "a typed weight may end in a point and zeros" {
  tab = open_tab("/")
  tab.type("Price weight in percent", "60.0")
  tab.press("enter")
  expect percents(tab) == ["60", "20", "10", "10"] and tab.count(css(".toast")) == 0
}

test "a weight that isn't a whole number is refused aloud, and is no step" {
  set_time_limit(120s)
  tab = open_tab("/")
  tab.type("Price weight in percent", each("37.5", "60.01", "60.", "abc", ""))
  tab.press(each("enter", "tab"))
  expect percents(tab) == ["40", "30", "15", "15"] and tab.is_disabled("Undo")
  expect tab.has_text(css(".toast"), "Price is still 40%. Use a whole number from 0 to 100.")
}

test "the weight is put back each time that the same text is entered" {
  tab = open_tab("/")
  for (typed, shown) in [("37.5", "40"), ("37.5", "40"), ("60%", "60"), ("60%", "60")] {
    tab.type("Price weight in percent", typed)
    tab.press("enter")
    expect percents(tab)[0] == shown
  }
}

// Something to type, and the weight that it asks for, if any.
fn draw_entry(edit rng: random.Rng) -> (Text, Int?) {
  number = rng.below(141) - 20
  entries: List<(Text, Int?)> = [
    ("{number}", number.clamp(0, 100)),
    ("0{number.abs()}", min(number.abs(), 100)),
    ("9".repeat(3 + rng.below(30)), 100),
    ("{number}{[".5", ",5", " 0", "x", "%%"][rng.below(5)]}", none),
    (["", "-", "%5", "half"][rng.below(4)], none),
  ]

  (text, wanted) = entries[rng.below(entries.size)]
  [before, between, after] =
    List.filled_by(3, _ => " ".repeat(rng.below(3))) else panic("there are three")
  ("{before}{text}{between}{"%".repeat(rng.below(2))}{after}", wanted)
}

test "whatever is entered is used or refused aloud, and the boxes show the weights in use" {
  set_time_limit(240s)
  var rng = random.new(each(1, 2))
  tab = open_tab("/")
  for _ in 0..25 {
    criterion = reading.sample_criteria[rng.below(4)]
    label = reading.label(criterion)
    was = percents(tab)
    (text, wanted) = draw_entry(edit rng)
    tab.type("{label} weight in percent", text)
    tab.press(if rng.chance(0.5) { "enter" } else { "tab" })

    expect percents(tab)
      == reading.sample_criteria.map(it => tab.value("{reading.label(it)} weight"))
    if wanted is some(percent) {
      expect percents(tab)[Int(criterion)] == "{percent}" and tab.count(css(".toast")) == 0
    } else {
      expect percents(tab) == was
      expect tab.has_text(css(".toast"), "{label} is still {was[Int(criterion)]}%.")
      tab.click(css(".toast button"))
    }
  }
}

test "the cards say when price can't decide" {
  tab = open_tab("/")
  tab.type("Price weight", "0")
  expect winning_prices(tab) == ["No price wins", "Any price", "No price wins", "No price wins"]
  expect price_tags(tab)[0].ends_with("Even at £1 it wouldn't come first.")
}

test "the bar is split as the weights are" {
  tab = open_tab("/")
  for (name, width) in [("price", 40), ("cleaning", 30), ("fleet", 15), ("jobs", 15)] {
    style = tab.attribute(css(".weights .bar .criterion-{name}"), "style") else ""
    expect style.contains("width: {width}%")
  }
}
