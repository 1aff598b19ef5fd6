import random
import test_tabs { BrowserTab, css, open_tab }
import ../helpers/generators { draw_contest }
import ../helpers/reading { open_rehearsal }
import ../rules/bid { Price }
import ../rules/curves { Point }
import ../rules/samples

fn line(tab: BrowserTab, color: Str) -> Text {
  tab.attribute(css(".plot path.color-{color}"), "d") else ""
}

test "each line passes through its card's winning price" with test_tabs {
  tab = open_tab("/")
  expect tab.texts(css(".level")) == ["£500,000", "£1,000,000", "£1,500,000", "£2,000,000"]

  // £818,915 is 59.05% of the way down from £2,000,000.
  expect line(tab, "green").contains("L40,59.05 ")
  expect line(tab, "violet").contains("L40,38.37 ")
  expect line(tab, "yellow").contains("L40,87.78 ")
  expect (tab.attribute(css(".dot.color-green"), "style") else "").contains("bottom: 40.94")

  // With all the weight on price, a bid only has to undercut the rest.
  expect line(tab, "green").ends_with("L100,68.00 ")
    and line(tab, "yellow").ends_with("L100,57.00 ")
}

test "nothing is drawn where no price would win" with test_tabs {
  tab = open_tab("/")
  expect tab.count(css(".plot path")) == 3
  expect line(tab, "violet").starts_with("M0,") and line(tab, "yellow").starts_with("M35,")
}

test "a bid that could win at just one price weight is drawn there" with test_tabs {
  tab = open_tab("/")
  tab.type("Cleaning plan weight", "76")
  tab.click("Lock Cleaning plan")

  // Brook & Sons only has a winning price at 24%, and a path that only moves draws nothing.
  expect line(tab, "green").contains("L24,97.1")
}

test "the legend says when a whole line is above the chart" with test_tabs {
  tab = open_tab("/")
  tab.type("Cleaning plan weight", "76")
  tab.click("Lock Cleaning plan")
  expect tab.texts(css(".chart li")) == ["Gleam & Co (above the chart)", "Brook & Sons"]
}

test "the lines follow the method" with test_tabs {
  tab = open_tab("/")
  tab.click("Fixed budget")
  expect line(tab, "violet").starts_with("M0,40.00 ") and line(tab, "green").contains("L40,56.00 ")
}

test "the dashed line follows the price slider" with test_tabs {
  tab = open_tab("/")
  tab.type("Price weight", "70")
  expect (tab.attribute(css(".now"), "style") else "").contains("left: 70%")
}

test "each bidder in the legend can be seen, or is said to be above the chart" with test_tabs {
  set_time_limit(120s)
  var rng = random.new(each(0..6))
  var contest = draw_contest(edit rng)
  contest.scheme.weights = contest.scheme.weights.moved(:cleaning, 50 + rng.below(51))
  contest.scheme.weights.toggle_lock(:cleaning)
  tab = open_rehearsal(contest)
  for at, entry in tab.texts(css(".chart li")) {
    steps = tab.attribute(css(".plot path:nth-child({at + 1})"), "d") else panic("it has a path")
    is_in_sight = steps.words().list().any(it => not it.contains(",-"))
    expect is_in_sight != entry.ends_with("(above the chart)")
  }
}

type Prices = List<Price?> where it.size <= 101

test "a path marks just the weights that have a winning price, and spans no gap" (prices: Prices) {
  points = List.filled_by(prices.size, percent => Point { percent, winning_price: prices[percent] })
  steps = path(Curve { position: 0, bid: samples.bids[0], points }, 2_000_000)
  var is_inked = List.filled(prices.size, false), pen = 0
  for step in steps.words() {
    to = step.bytes[1..].cut(',').0.to_int() else panic("it's a percentage")
    if step.starts_with("L") {
      for percent in pen..=to { is_inked[percent] = true }
    }

    pen = to
  }

  expect is_inked == prices.map(it => it is not none)
}
