import test_tabs { css, open_tab }
import ./helpers/reading { open_rehearsal, price_tags, weights_in_use }
import ./rules/samples
import ./rules/weights { Weights }

with test_tabs

test "README.md's example shows the figures that it gives" {
  tab = open_tab("/")
  expect weights_in_use(tab)[0] == "40" and tab.is_visible("Gleam & Co wins at £1,150,000 a year")

  tab.type("Price weight in percent", "50")
  tab.press("enter")
  expect weights_in_use(tab) == ["50", "25", "13", "12"]
  expect tab.has_text(css(".result"), "Brook & Sons beats Gleam & Co by 73.3 points to 71.7.")
  expect price_tags(tab)[1] == "Would win at up to £1,088,091 £61,909 below its bid"

  tab.click("Try this price for Gleam & Co")
  expect tab.is_visible("Gleam & Co wins at £1,088,091 a year")
  expect tab.has_text(css(".result"), "would pay £448,091 more than the cheapest valid bid")
  expect tab.texts(css(".also-rans h2, .also-rans p")) == [
    "Penny Sweep loses, yet decides who wins",
    "Without it, Brook & Sons would win instead of Gleam & Co. "
      + "That's because every price is scored against its £640,000.",
  ]
}

test "on a phone the page fits, and a scoreboard follows the sliders" {
  tab = open_tab("/")
  tab.resize(390, 800)
  expect not tab.overflows_horizontally(css("html"))
  expect tab.texts(css(".scoreboard .color-green p")) == ["2nd · 73.3", "Wins up to £818,915"]
  expect tab.count(css(".scoreboard .color-yellow [role=img]")) == 1
  tab.type("Price weight", "0")
  expect tab.texts(css(".scoreboard .color-green p")) == ["2nd · 72.5", "No price wins"]
  expect tab.texts(css(".scoreboard .color-violet p"))
    == ["Winner · 87.5", "Wins even at £50,000,000"]
}

test "the scoreboard marks each bid in a group that decides who wins" {
  tab = open_tab("/")
  tab.resize(390, 800)
  tab.click("Dust Devils has Liability insurance")
  colors = ["yellow", "violet", "green", "coral"]
  expect colors.map(it => tab.count(css(".scoreboard .color-{it} [role=img]"))) == [1, 0, 0, 1]
}

test "the widest names and sums stay inside their panels" {
  set_time_limit(120s)
  var widest = samples.opening()
  widest.scheme.weights = each(samples.scheme.weights, Weights(9, 89, 1, 1))
  for at, edit bid in widest.bids {
    bid.name = "{"W".repeat(39)}{at}"
    bid.price *= 40
  }

  widest.bids[3].is_sitting_out = true
  tab = open_rehearsal(widest)
  for width in [320, 390, 600, 850, 1280] {
    tab.resize(width, 800)
    expect not tab.overflows_horizontally(css("html, .panel, .bid, .worth, .scoreboard li"))
  }

  tab.resize(718, 1000)  // That's a sheet of A4, less its margins.
  tab.set_printing(true)
  expect not tab.overflows_horizontally(css("html"))
}

test "going back up a narrow page by keyboard, each control is in sight" {
  set_time_limit(120s)
  (width, height, added) = each((390, 800, 0), (320, 640, 4), (800, 600, 4))
  tab = open_tab("/")
  tab.resize(width, height)
  for _ in 0..added { tab.click("Add a bidder") }
  tab.focus("Penny Sweep price")
  while not tab.is_focused("Start over") {
    tab.press("shift+tab")
    control = tab.bounding_box(css(":focus"))
    expect not control.overlaps(tab.bounding_box(css(".scoreboard")))
    expect 0.0 < control.y + control.height / 2.0 < F64(height)
  }
}

test "the cards hold still as the warning comes and goes" {
  set_time_limit(120s)
  tab = open_tab("/")
  tab.resize(each(1100, 1280, 1440), 900)
  before = tab.bounding_box("Brook & Sons price")
  tab.type("Price weight", "50")
  expect tab.bounding_box("Brook & Sons price") == before
}

test "they hold still for a group's longer warning too" {
  set_time_limit(120s)
  tab = open_tab("/")
  for _ in 0..4 { tab.click("Add a bidder") }
  tab.click("Dust Devils has Liability insurance")
  for width in [1100, 1280, 1440] {
    tab.resize(width, 900)
    tab.type("Price weight", "40")
    expect tab.is_visible("See it without them")
    before = tab.bounding_box(css(".findings")).height
    tab.type("Price weight", "10")
    expect tab.is_visible("No also-ran decides who wins")
    expect tab.bounding_box(css(".findings")).height == before
  }
}

test "random clicking and typing never breaks the page" {
  set_time_limit(120s)
  tab = open_tab("/")
  tab.run_random_steps(150)
  expect tab.is_visible("100% in all")
}
