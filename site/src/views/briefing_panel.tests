import test_tabs { BrowserTab, css, open_tab }

with test_tabs

fn worths(tab: BrowserTab) -> List<Text> { tab.texts(css(".worth dd")) }

fn column(tab: BrowserTab, number: Int) -> List<Text> {
  tab.texts(css(".briefing tbody tr > :nth-child({number})"))
}

test "a mark is priced in pounds" {
  tab = open_tab("/")

  // A mark for cleaning is 3 points, so the other bid may charge 40 ÷ 37 of £640,000.
  expect worths(tab) == ["£51,891", "£24,935", "£24,935"]

  // A point is £30,000, and a tie would go to the cheaper bid.
  tab.click("Fixed budget")
  expect worths(tab) == ["£89,999", "£44,999", "£44,999"]
}

test "a mark with no weight is worth nothing, and with none on price it's worth anything" {
  tab = open_tab("/")
  tab.type("Green fleet weight", "100")
  expect worths(tab) == ["£0", "Any amount", "£0"]
}

test "the page's limit on prices isn't passed off as no limit at all" {
  set_time_limit(120s)
  tab = open_tab("/")
  tab.resize(390, 800)  // Only a narrow screen shows the scoreboard.
  for name in ["Penny Sweep", "Gleam & Co", "Brook & Sons"] { tab.type("{name} price", "48000000") }

  // These are 3 ÷ 37 and 1.5 ÷ 38.5 of £48,000,000.
  expect worths(tab) == ["£3,891,891", "£1,870,129", "£1,870,129"]

  // Gleam & Co leads by 9 points on quality, so it would lose at £62,000,000.
  expect column(tab, 5)[0] == "£50,000,000 or more"
  expect tab.texts(css(".scoreboard .winner .limit")) == ["Wins even at £50,000,000"]
  expect tab.texts(css(".winner .price-tag p")) == ["Still wins at Any price up to £50,000,000"]
}

test "the table lists the bids from first to last" {
  tab = open_tab("/")
  expect column(tab, 1) == ["Gleam & Co", "Brook & Sons", "Penny Sweep", "Dust Devils"]
  expect column(tab, 2) == ["Winner", "2nd", "3rd", "Ruled out"]
  expect column(tab, 3) == ["£1,150,000", "£860,000", "£640,000", "£480,000"]
  expect column(tab, 4) == ["74.8", "73.3", "61.0", "–"]
  expect column(tab, 5) == ["£1,232,698", "£818,915", "£244,375", "No price wins"]
}

test "the copied note has the weights, the money and the warning" {
  tab = open_tab("/")
  tab.click("Copy")
  copied = tab.copied() else ""
  expect copied.contains("Price 40%, Cleaning plan 30%, Green fleet 15%, Local jobs 15%.")
  expect copied.contains("one of them at £640,000") and copied.contains("- Cleaning plan: £51,891")
  expect copied.contains("(2nd). Bid: £860,000. Score: 73.3. Highest winning price: £818,915.")
  expect copied.contains("Penny Sweep loses, yet decides who wins.")
}

test "a printout is only the note" {
  tab = open_tab("/")
  expect tab.is_visible("Your weights") and tab.is_visible("Add a bidder")
  tab.set_printing(true)
  expect tab.is_visible("In plain words, for councillors")
  expect not tab.is_visible("Your weights") and not tab.is_visible("Add a bidder")
}
