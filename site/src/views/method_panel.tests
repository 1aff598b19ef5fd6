import test_tabs { css, open_tab }
import ../helpers/reading { places, scores, winning_prices }

with test_tabs

test "a fixed budget gives different scores and a different winner" {
  tab = open_tab("/")
  tab.click("Fixed budget")
  expect scores(tab) == ["39.7", "54.2", "54.8", "–"]
  expect winning_prices(tab) == ["£185,000", "£1,129,999", "£880,000", "No price wins"]
  expect tab.has_text(css(".rule"), "the £1,200,000 budget earns a tenth of the 40 price points")
  tab.click("Lowest bid")
  expect scores(tab) == ["61.0", "74.8", "73.3", "–"]
}

test "a bid over the budget is ruled out until its price comes down" {
  tab = open_tab("/")
  tab.click("Fixed budget")
  tab.type("Yearly budget", "1,000,000")
  expect places(tab) == ["2nd", "Over budget", "Winner", "Ruled out"]
  tab.type("Gleam & Co price", winning_prices(tab)[1])
  expect places(tab) == ["3rd", "Winner", "2nd", "Ruled out"]
}
