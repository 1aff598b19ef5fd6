import test_tabs { BrowserTab, css, open_tab }
import ../helpers/reading { places, scores }

with test_tabs

fn result(tab: BrowserTab) -> List<Text> { tab.texts(css(".result h2, .result p")) }
fn also_rans(tab: BrowserTab) -> List<Text> { tab.texts(css(".also-rans h2, .also-rans p")) }

test "the result says what the weights pay over the cheapest valid bid" {
  tab = open_tab("/")
  expect result(tab) == [
    "Gleam & Co wins at £1,150,000 a year",
    "These weights would pay £510,000 more than the cheapest valid bid, from Penny Sweep. "
      + "Gleam & Co beats Brook & Sons by 74.8 points to 73.3.",
  ]
  expect tab.has_text(css(".briefing"), "Gleam & Co beats Brook & Sons by 74.8 points to 73.3.")
  tab.type("Price weight", "80")
  expect result(tab)[1].starts_with("No valid bid is cheaper")
}

test "the result explains scores that look level" {
  tab = open_tab("/")
  tab.click("Try this price for Brook & Sons")
  expect result(tab)[1].ends_with("Brook & Sons beats Gleam & Co by less than a tenth of a point.")
  tab.click("Try this price for Penny Sweep")
  expect result(tab)[1]
    .ends_with("Penny Sweep ties with Gleam & Co, and wins because it's cheaper.")
  tab.type("Price weight", "100")
  tab.type("Brook & Sons price", "244375")
  expect result(tab)[1]
    .ends_with("Penny Sweep ties with Brook & Sons, and wins because it's listed first.")
}

test "there may be one valid bid, or none" {
  tab = open_tab("/")
  for name in ["Penny Sweep", "Gleam & Co"] { tab.click("{name} has Liability insurance") }
  expect result(tab) == ["Brook & Sons wins at £860,000 a year", "It's the only valid bid."]
  tab.click("Brook & Sons has Liability insurance")
  expect result(tab)[0] == "Nobody wins"
}

test "the warning about an also-ran comes true when it sits out" {
  tab = open_tab("/")
  warning = also_rans(tab)
  expect warning == [
    "Penny Sweep loses, yet decides who wins",
    "Without it, Brook & Sons would win instead of Gleam & Co. "
      + "That's because every price is scored against its £640,000.",
  ]

  tab.click("See it without them")
  expect places(tab) == ["Sitting out", "2nd", "Winner", "Ruled out"]
  expect scores(tab) == ["–", "82.4", "83.5", "–"]
  tab.click("Bring back Penny Sweep")
  expect also_rans(tab) == warning
}

test "a fixed budget clears the warning" {
  tab = open_tab("/")
  tab.click("Try a fixed budget")
  expect also_rans(tab) == [
    "No also-ran decides who wins",
    "Take away any of the losing bidders, and Brook & Sons still wins.",
  ]
}

test "two also-rans that hide each other are named together" {
  tab = open_tab("/")
  tab.click("Dust Devils has Liability insurance")
  expect places(tab)[1] == "Winner" and scores(tab)[1] == "69.2"

  headline = "Penny Sweep and Dust Devils lose, yet together decide who wins"
  detail = "Without them, Brook & Sons would win instead of Gleam & Co. "
    + "That's because every price is scored against the lowest of theirs,"
  expect also_rans(tab) == [headline, "{detail} £480,000."]
  expect tab.texts(css(".briefing > p")).last() == "{headline}. {detail} £480,000."

  tab.type("Dust Devils price", "640000")
  expect also_rans(tab) == [headline, "{detail} £640,000."]
}

test "a group sits out as one step, and a fixed budget clears its warning too" {
  all_clear = "Take away any of the losing bidders, and Brook & Sons still wins."
  tab = open_tab("/")
  tab.click("Dust Devils has Liability insurance")
  before = (places(tab), also_rans(tab))

  tab.click("See it without them")
  expect places(tab) == ["Sitting out", "2nd", "Winner", "Sitting out"]
  expect result(tab)[1].ends_with("Brook & Sons beats Gleam & Co by 83.5 points to 82.4.")
  expect also_rans(tab)[1] == all_clear
  tab.click("Undo")
  expect (places(tab), also_rans(tab)) == before

  tab.click("Try a fixed budget")
  expect result(tab)[1].ends_with("Brook & Sons beats Gleam & Co by 54.8 points to 54.2.")
  expect also_rans(tab)[1] == all_clear
}

test "the warning names the smallest group, and never a bid that's ruled out" {
  set_time_limit(120s)
  tab = open_tab("/")
  for _ in 0..4 { tab.click("Add a bidder") }
  expect also_rans(tab)[0] == "Penny Sweep and Rock Bottom lose, yet together decide who wins"
  expect also_rans(tab)[1].starts_with("Without them, Brook & Sons would win")

  tab.click("Dust Devils has Liability insurance")
  expect also_rans(tab)[0]
    == "Penny Sweep, Dust Devils and Rock Bottom lose, yet together decide who wins"
  expect also_rans(tab)[1].ends_with("the lowest of theirs, £450,000.")
}
