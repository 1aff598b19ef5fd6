import random
import test_tabs { BrowserTab, css, open_tab }
import ../helpers/generators { draw_contest }
import ../helpers/reading { open_rehearsal, percents, places }

with test_tabs

fn legend(tab: BrowserTab, method: Method) -> List<Text> {
  tab.texts(css(".method-{method.name} li"))
}

// These ranges were worked out by a separate program, in exact fractions.
test "the strips say who wins at each price weight" {
  tab = open_tab("/")
  expect legend(tab, :lowest_bid) == [
    "Gleam & Co 0–44%",
    "Brook & Sons 45–59%",
    "Penny Sweep 60–100%",
    "An also-ran decides 37%, 39–44%",
  ]
  expect legend(tab, :fixed_budget)
    == ["Gleam & Co 0–38%", "Brook & Sons 39–67%", "Penny Sweep 68–100%"]
}

test "a strip is hatched where it takes a group to decide" {
  tab = open_tab("/")
  tab.click("Dust Devils has Liability insurance")
  expect legend(tab, :lowest_bid).last() == "An also-ran decides 37%, 39–44%"
  expect Method.all.map(it => tab.count(css(".method-{it.name} .strip .hatch"))) == [2, 0]
}

test "the fixed budget's strip names its budget, even while that field is hidden" {
  tab = open_tab("/")
  expect tab.texts(css(".what-if .method h3"))
    == ["Who wins against the lowest bid", "Who wins against the fixed budget of £1,200,000"]
  tab.click("Fixed budget")
  tab.type("Yearly budget", "400000")
  tab.click("Lowest bid")
  expect tab.is_visible("Who wins against the fixed budget of £400,000")
  expect legend(tab, :fixed_budget) == ["Nobody, since there's no valid bid."]
  expect not tab.is_visible("Yearly budget")
}

test "in a drawn contest, that strip names the budget under either method" {
  set_time_limit(120s)
  var rng = random.new(each(0..3))
  contest = draw_contest(edit rng)
  tab = open_rehearsal(contest)
  for method in Method.all {
    tab.click(method.label)
    expect tab.texts(css(".method-fixed_budget h3"))
      == ["Who wins against the fixed budget of £{contest.scheme.budget.with_commas()}"]
  }
}

test "the strips respect the locks" {
  tab = open_tab("/")
  tab.click("Lock Cleaning plan")
  expect legend(tab, :fixed_budget)
    == ["Gleam & Co 0–37%", "Brook & Sons 38–63%", "Penny Sweep 64–70%"]
  tab.click("Lock Price")
  expect legend(tab, :fixed_budget) == ["Brook & Sons 40%"]
}

test "pressing a stretch makes its bidder the winner" {
  tab = open_tab("/")
  tab.click("Fixed budget: try 84% on price, where Penny Sweep wins")
  expect percents(tab) == ["84", "8", "4", "4"] and tab.is_visible("Yearly budget")
  expect places(tab)[0] == "Winner"
}

test "the stretches, the hatching and the marker are drawn where they belong" {
  tab = open_tab("/")
  strip = tab.bounding_box(css(".method-lowest_bid .strip"))
  cell = strip.width / 101.0
  spans = tab.bounding_boxes(css(".method-lowest_bid .strip > *")).map(box => {
    (((box.x + 1.0 - strip.x) / cell).floor(), ((box.x + box.width - 1.0 - strip.x) / cell).floor())
  })

  expect spans
    == [(0.0, 44.0), (45.0, 59.0), (60.0, 100.0), (37.0, 37.0), (39.0, 44.0), (40.0, 40.0)]
}
