import test_tabs { css, open_tab }
import ./helpers/editing { set_minimum }
import ./helpers/reading { note_says, places, price_tags, scores, winning_prices }

with test_tabs

test "a mark that equals the minimum passes, and each card shows that minimum" {
  set_time_limit(120s)
  tab = open_tab("/")
  before = (places(tab), scores(tab), price_tags(tab))
  set_minimum(tab, "Cleaning plan", 4)
  expect (places(tab), scores(tab), price_tags(tab)) == before
  expect tab.texts(css(".color-yellow .grade")) == ["4/10 (min 4)", "3/10", "3/10"]
  expect tab.count(css(".bid .minimum")) == 4
  set_minimum(tab, "Cleaning plan", none)
  expect tab.count(css(".bid .minimum")) == 0 and not note_says(tab, "Minimum marks")
  tab.click("Undo")
  tab.reload()
  expect tab.count(css(".bid .minimum")) == 4
}

test "a minimum of 5 for the cleaning plan changes the winner" {
  set_time_limit(120s)
  tab = open_tab("/")
  set_minimum(tab, "Cleaning plan", 5)
  expect places(tab) == ["Ruled out", "2nd", "Winner", "Ruled out"]
  expect price_tags(tab)[0]
    == "Out of reach No price wins Its mark for Cleaning plan is 4, below the minimum of 5."
  expect note_says(tab, "Brook & Sons beats Gleam & Co by 83.5 points to 82.4.")
  expect tab.is_visible("No also-ran decides who wins")
  expect winning_prices(tab) == ["No price wins", "£1,109,677", "£891,250", "No price wins"]
  expect note_says(tab, "Minimum marks out of 10: Cleaning plan 5.")
  expect tab.texts(css(".worth dd"))[0] == "£69,729"
  expect not tab.has_text(css(".what-if"), "Penny Sweep")

  tab.type("Price weight", "100")
  expect places(tab) == ["Ruled out", "2nd", "Winner", "Ruled out"] and scores(tab)[2] == "100.0"
}

test "a minimum of 10 is pass or fail, and an unmet requirement is the first reason" {
  tab = open_tab("/")
  set_minimum(tab, "Cleaning plan", 10)
  expect places(tab)[1] == "Winner" and tab.is_visible("It's the only valid bid.")
  expect tab.texts(css(".worth dd")) == ["Pass or fail", "£44,805", "£44,805"]
  expect price_tags(tab)[3].ends_with("It fails a mandatory requirement: Liability insurance.")
}

test "the first missed minimum comes before sitting out, and a lock doesn't hold a minimum" {
  set_time_limit(120s)
  tab = open_tab("/")
  tab.click("See it without them")
  tab.click("Lock Local jobs")
  set_minimum(tab, "Local jobs", 6)
  set_minimum(tab, "Green fleet", 4)
  expect price_tags(tab)[0].ends_with("Its mark for Green fleet is 3, below the minimum of 4.")
  tab.set_printing(true)
  expect tab.is_visible("Every bid must have: Liability insurance, Waste carrier licence.")
  expect tab.is_visible("Minimum marks out of 10: Green fleet 4, Local jobs 6.")
}
