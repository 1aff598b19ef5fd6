import test_tabs { css, open_tab }
import ../helpers/reading { places, price_tags, scores }

with test_tabs

test "bidders can be added until there are eight" {
  tab = open_tab("/")
  tab.click("Add a bidder")
  expect scores(tab) == ["61.0", "74.8", "73.3", "–", "69.4"]
  expect places(tab) == ["4th", "Winner", "2nd", "Ruled out", "3rd"]
  for _ in 0..3 { tab.click("Add a bidder") }
  expect tab.count(css(".bid")) == 8 and tab.is_disabled("Add a bidder")
}

test "removing the also-ran changes the winner, and the other cards keep their own bids" {
  tab = open_tab("/")
  tab.type("Penny Sweep price", "half typed")
  tab.click("More for Penny Sweep")
  tab.click("Remove")
  expect places(tab) == ["2nd", "Winner", "Ruled out"]
  expect tab.value("Name of bidder 1") == "Gleam & Co"
    and tab.value("Gleam & Co price") == "1,150,000"
}

test "any bidder can sit out, and come back" {
  tab = open_tab("/")
  tab.click("More for Gleam & Co")
  tab.click("Sit out")
  expect places(tab) == ["2nd", "Sitting out", "Winner", "Ruled out"]
  expect price_tags(tab)[1]
    == "Out of reach No price wins It's sitting out, as if it had never bid."
  tab.click("More for Gleam & Co")
  tab.click("Bring back")
  expect places(tab) == ["3rd", "Winner", "2nd", "Ruled out"]
}

test "the page carries on with no bidders" {
  tab = open_tab("/")
  for name in ["Gleam & Co", "Dust Devils", "Penny Sweep", "Brook & Sons"] {
    tab.click("More for {name}")
    tab.click("Remove")
  }

  expect tab.is_visible("Nobody wins") and tab.has_text(css("main"), "There are no bidders.")
  tab.click("Add a bidder")
  expect places(tab) == ["Winner"] and tab.is_visible("There's no losing bidder to take away.")
}

test "a bid that's sitting out says so, even if it's over the budget too" {
  tab = open_tab("/")
  tab.click("More for Gleam & Co")
  tab.click("Sit out")
  tab.click("Fixed budget")
  tab.type("Yearly budget", "1,000,000")
  expect places(tab)[1] == "Sitting out"
}
