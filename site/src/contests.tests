// Opens the page on rehearsals other than the sample, and holds it to what it says.
import random
import test_tabs { BrowserTab, css, open_tab }
import ./helpers/generators { draw_contest, draw_tender }
import ./helpers/reading { open_rehearsal, places, pounds_in, scores, winning_prices }
import ./rules/model { Model }

with test_tabs

// Types a price into a card, and then takes it back.
fn wins_with(tab: BrowserTab, at: Int, typed: Str) -> Bool {
  tab.type("{tab.value("Name of bidder {at + 1}")} price", typed)
  expect tab.count(css(".price-field [role=alert]")) == 0
  is_first = places(tab)[at] == "Winner"
  tab.press("escape")
  is_first
}

fn expect_true_price_tags(tab: BrowserTab) {
  brief = tab.texts(css(".scoreboard .limit"))
  for at, stated in winning_prices(tab) {
    match stated[..] {
      "No price wins" => expect brief[at] == stated and not wins_with(tab, at, "1")
      "Any price" =>
        expect brief[at] == "Wins even at £50,000,000" and wins_with(tab, at, "50000000")
      else => {
        expect brief[at] == "Wins up to {stated}"
        expect wins_with(tab, at, stated) and not wins_with(tab, at, "{pounds_in(stated) + 1}")
      }
    }
  }
}

test "in a drawn contest, each card has the model's figures, and its stated price is true" {
  set_time_limit(480s)
  seed = each(0..11)
  var rng = random.new(seed)
  rehearsal = if seed < 8 { draw_contest(edit rng) } else { draw_tender(edit rng) }
  model = Model(rehearsal)
  tab = open_rehearsal(rehearsal)
  tab.resize(390, 800)  // Only a narrow screen shows the scoreboard.

  tenths = scores(tab).map(it => it.replace(".", "").to_int())
  expect tenths == List.filled_by(rehearsal.bids.size, at => model.shown_tenths(at))
  ordinals = ["Winner", "2nd", "3rd", "4th", "5th", "6th", "7th", "8th"]
  for rank, at in model.order() { expect places(tab)[at] == ordinals[rank] }
  expect_true_price_tags(tab)
}

test "stated prices stay true once the weights, the bids and the method have been changed" {
  set_time_limit(120s)
  tab = open_tab("/")
  tab.resize(390, 800)
  tab.click("Lock Green fleet")
  tab.type("Price weight", each("2", "63"))
  tab.click("Add a bidder")
  tab.type("Volt Clean mark for Local jobs", "7")
  tab.click(each("Lowest bid", "Fixed budget"))
  expect_true_price_tags(tab)
}

test "in a drawn contest, the warning names the model's also-rans, and comes true" {
  set_time_limit(240s)
  (seed, size) = each((0, 1), (1, 1), (2, 1), (3, 2), (4, 3))
  var rng = random.new(seed)
  var rehearsal = draw_contest(edit rng)
  while Model(rehearsal).spoiler()?.losers.size != size { rehearsal = draw_contest(edit rng) }
  model = Model(rehearsal)
  spoiler = model.spoiler() else panic("it was drawn to have one")

  price = spoiler.losers.map(at => rehearsal.bids[at].price).sorted()[0].with_commas()
  because = "Firm {spoiler.instead + 1} would win instead of Firm {model.order()[0] + 1}. "
    + "That's because every price is scored against"
  without_it = "Without it, {because} its £{price}."
  without_them = "Without them, {because} the lowest of theirs, £{price}."
  warning: List<Text> = match spoiler.losers.map(at => "Firm {at + 1}") {
    [a] => ["{a} loses, yet decides who wins", without_it]
    [a, b] => ["{a} and {b} lose, yet together decide who wins", without_them]
    [a, b, c] => ["{a}, {b} and {c} lose, yet together decide who wins", without_them]
    else => panic("no larger group is drawn")
  }

  tab = open_rehearsal(rehearsal)
  expect tab.texts(css(".also-rans h2, .also-rans p")) == warning
  tab.click("See it without them")
  expect places(tab)[spoiler.instead] == "Winner"
}
