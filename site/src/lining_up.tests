// She reads across the cards, so those that are side by side have to be level.
import random { Rng }
import test_tabs { BrowserTab, css, open_tab }
import ./helpers/generators { draw_tender }
import ./helpers/reading { open_rehearsal }
import ./rules/naming { Item }

with test_tabs

const parts = ".bid :is(.score strong, .price-tag, .price-field input, .mark, [type=range], label)"

fn expect_level(tab: BrowserTab) {
  cards = tab.bounding_boxes(css(".bid"))
  tops = tab.bounding_boxes(css(parts)).map(it => it.y.round())
  each_card = tops.size / cards.size
  for at in 1..cards.size {
    if cards[at].x <= cards[at - 1].x { continue }  // It starts a new row.
    start = at * each_card
    expect tops[start..start + each_card] == tops[start - each_card..start]
  }
}

// Each name takes the room that it needs, above its card's score.
fn expect_whole_names(tab: BrowserTab) {
  expect not tab.overflows_horizontally(css("html, .bid, .bid header"))
  scores = tab.bounding_boxes(css(".bid .score"))
  for at, name in tab.bounding_boxes(css(".whole-name")) {
    expect name.y + name.height < scores[at].y
  }
}

test "long names are shown whole, and leave the cards level" {
  set_time_limit(120s)
  tab = open_tab("/")
  tab.resize(each(1280, 1920), 900)
  for (number, name) in [(2, "Westshire Environmental North"), (3, "Brook & Sons Limited")] {
    tab.type("Name of bidder {number}", name)
    tab.press("tab")
    expect tab.attribute(css(".bid:nth-child({number}) .whole-name"), "data-name") == name
  }

  cards = tab.bounding_boxes(css(".bid"))
  expect cards.all(it => it.y == cards[0].y)
  names = tab.bounding_boxes(css(".whole-name"))
  expect names[1].height > 1.5 * names[0].height
  expect_level(tab)
  expect_whole_names(tab)

  for _ in 0..4 { tab.click("Add a bidder") }
  tab.type("Name of bidder 8", "W".repeat(40))
  tab.press("tab")
  expect_level(tab)
  expect_whole_names(tab)
  tab.resize(390, 800)
  expect_whole_names(tab)
}

// Up to 40 characters, in words of any length and width. The number keeps it apart from the others.
fn draw_name(edit rng: Rng, number: Int) -> Text {
  letters = ["Wm", "eaonr ", "Wmeaonril "][rng.below(3)]
  var name = "{number}."
  for _ in name.size..3 + rng.below(38) { name.push(letters[rng.below(letters.size)]) }
  name
}

test "whatever the bidders, criteria and requirements are called, the cards are level" {
  set_time_limit(240s)
  var rng = random.new(each(0..6))
  var draft = draw_tender(edit rng)
  items = draft.scheme.weights.qualities.map(it => Item.quality(it))
    + draft.scheme.requirements.map(it => Item.requirement(it))
  for at, item in items { draft.names.set(item, draw_name(edit rng, at)) }
  for at, edit bid in draft.bids {
    bid.name = draw_name(edit rng, at)

    // A card that's ruled out names the requirement in its price tag, and stresses it below.
    for edit is_met in bid.requirements_met { is_met = rng.chance(0.7) }
  }

  tab = open_rehearsal(draft)
  for width in [500, 700, 900, 1100, 1280, 1920] {
    tab.resize(width, 900)
    expect_level(tab)
    expect_whole_names(tab)
  }
}
