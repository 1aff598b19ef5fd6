import test_tabs { css, open_tab }
import ./helpers/editing { add_requirement, remove, rename }
import ./helpers/reading { note_says, places, price_tags, scores }

with test_tabs

test "requirements can be added and removed, until there are none" {
  set_time_limit(120s)
  tab = open_tab("/")
  opening = (places(tab), scores(tab), price_tags(tab))
  add_requirement(tab, "ISO 14001")
  for name in ["Penny Sweep", "Gleam & Co", "Brook & Sons", "Dust Devils"] {
    expect tab.is_checked("{name} has ISO 14001")
  }

  expect (places(tab), scores(tab), price_tags(tab)) == opening
  tab.click("Gleam & Co has ISO 14001")
  expect price_tags(tab)[1].ends_with("It fails a mandatory requirement: ISO 14001.")

  remove(tab, "Liability insurance")
  expect places(tab)[1] == "Ruled out"
  expect note_says(tab, "Brook & Sons beats Dust Devils by 65.8 points to 64.0.")
  expect price_tags(tab)[2].starts_with("Still wins at up to £936,585 ")
  expect note_says(tab, "Every bid must have: Waste carrier licence, ISO 14001.")
  expect tab.has_text(css(".bids"), "Must have")

  for name in ["Waste carrier licence", "ISO 14001"] { remove(tab, name) }
  expect not note_says(tab, "Every bid must have") and not tab.has_text(css(".bids"), "Must have")
  expect places(tab)[1] == "Winner" and scores(tab)[1] == "69.2"
}

test "a firm that's added has its usual ticks for the sample's requirements, and one for hers" {
  set_time_limit(120s)
  tab = open_tab("/")
  tab.click("More for Dust Devils")
  tab.click("Remove")
  rename(tab, "Liability insurance", "PL cover")
  add_requirement(tab, "Liability insurance")
  tab.click("Add a bidder")
  expect not tab.is_checked("Dust Devils has PL cover")
  expect tab.is_checked("Dust Devils has Liability insurance")

  tab.click("Start over")
  expect tab.texts(css(".color-coral label")) == ["Liability insurance", "Waste carrier licence"]
  expect not tab.is_checked("Dust Devils has Liability insurance")
}

test "a new requirement goes last, even in a card's choice of reason" {
  set_time_limit(120s)
  tab = open_tab("/")
  for name in ["A", "B"] { add_requirement(tab, name) }
  remove(tab, "A")
  add_requirement(tab, "C")
  for name in ["C", "B"] { tab.click("Gleam & Co has {name}") }
  expect price_tags(tab)[1].ends_with("It fails a mandatory requirement: B.")
  expect note_says(tab, "Waste carrier licence, B, C.")
}
