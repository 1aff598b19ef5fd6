import test_tabs { css, open_tab }
import ../helpers/reading { places, pounds_in, price_tags, scores, winning_prices }

with test_tabs

test "typing in a card's winning price puts it first, and a pound more doesn't" {
  (at, name) = each((0, "Penny Sweep"), (1, "Gleam & Co"), (2, "Brook & Sons"))
  tab = open_tab("/")
  stated = winning_prices(tab)[at]
  tab.type("{name} price", stated)
  expect places(tab)[at] == "Winner"
  expect price_tags(tab)[at] == "Still wins at up to {stated} A pound more and it loses"

  tab.type("{name} price", "{pounds_in(stated) + 1}")
  expect places(tab)[at] == "2nd"
}

test "Try this price fills in the winning price, and pressing it again changes nothing" {
  tab = open_tab("/")
  tab.double_click("Try this price for Brook & Sons")
  expect tab.value("Brook & Sons price") == "818,915"
  expect places(tab) == ["3rd", "2nd", "Winner", "Ruled out"]
}

test "a bid that fails a requirement changes no card until it complies" {
  tab = open_tab("/")
  before = (scores(tab), winning_prices(tab))
  tab.type("Dust Devils price", "320000")
  expect (scores(tab), winning_prices(tab)) == before

  tab.click("Dust Devils has Liability insurance")
  expect scores(tab) == ["41.0", "63.6", "58.4", "64.0"]
  tab.click("Dust Devils has Waste carrier licence")
  expect (scores(tab), winning_prices(tab)) == before
  expect price_tags(tab)[3].ends_with("It fails a mandatory requirement: Waste carrier licence.")
}

test "a mark changes the points for its criterion" {
  tab = open_tab("/")
  tab.type("Brook & Sons mark for Green fleet", "8")
  expect tab.texts(css(".color-green .mark")) == ["7/10", "8/10", "9/10"]
  expect tab.texts(css(".color-green .points")) == ["+29.8", "+21.0", "+12.0", "+13.5"]
  expect scores(tab)[2] == "76.3" and places(tab)[2] == "Winner"
}

test "a price that goes wrong halfway leaves the old one in force" {
  set_time_limit(120s)
  tab = open_tab("/")
  tab.type("Brook & Sons price", "70000")
  tab.type("Brook & Sons price", each("70000o", "", "0", "700000.50", "700000000"))
  expect tab.is_visible("Use whole pounds, from £1 to £50,000,000.")
  expect scores(tab) == ["61.0", "74.8", "73.3", "–"]
  tab.press("tab")
  expect tab.value("Brook & Sons price") == "860,000"
  expect tab.has_text(css(".toast"), "Brook & Sons price is still £860,000.")
}

test "Enter keeps a price, and Escape goes back to it" {
  tab = open_tab("/")
  tab.type("Brook & Sons price", "700000")
  tab.press("enter")
  tab.type("Brook & Sons price", "5")
  tab.press("escape")
  expect tab.value("Brook & Sons price") == "700,000" and scores(tab)[2] == "80.1"
}

test "a bidder can be renamed, and goes by its color while it has no name" {
  tab = open_tab("/")
  tab.type("Name of bidder 1", "Acme")
  tab.press("enter")
  expect tab.value("Acme price") == "640,000"
  tab.type("Name of bidder 1", " ")
  tab.press("enter")
  expect tab.value("The yellow firm price") == "640,000"
}

test "one pound still decides between the largest prices" {
  tab = open_tab("/")
  tab.type("Price weight", "100")
  for name in ["Penny Sweep", "Gleam & Co", "Brook & Sons"] {
    tab.type("{name} price", "50,000,000")
  }

  expect winning_prices(tab) == ["Any price", "£49,999,999", "£49,999,999", "No price wins"]
  tab.type("Brook & Sons price", "£49,999,999")
  expect places(tab) == ["2nd", "3rd", "Winner", "Ruled out"]
}

test "a comma in a price is never a decimal point" {
  tab = open_tab("/")
  tab.type("Gleam & Co price", "400000,50")
  tab.press("enter")
  expect tab.value("Gleam & Co price") == "40,000,050"
  expect scores(tab) == ["61.0", "53.1", "73.3", "–"] and places(tab)[2] == "Winner"
  expect price_tags(tab)[1].starts_with("Would win at up to £1,232,698 ")
  expect price_tags(tab)[2].starts_with("Still wins at up to £1,462,857 ")
}
