// Another tab makes an edit while her typing is still waiting in its box.
import test_tabs { BrowserTab, css, open_tab }
import ../helpers/editing { remove, remove_bidder }
import ../helpers/gestures { slide }
import ../helpers/reading { bidders, weights_in_use }

with test_tabs

fn open_two_tabs() -> (BrowserTab, BrowserTab) { (open_tab("/"), open_tab("/")) }

test "a typed name stays with its bidder when an earlier card goes" {
  (hers, other) = open_two_tabs()
  hers.type("Name of bidder 3", "Brook Ltd")
  remove_bidder(other, "Penny Sweep")
  hers.press("enter")
  expect bidders(hers) == ["Gleam & Co", "Brook Ltd", "Dust Devils"]
}

test "a typed name goes with its bidder, without a message" {
  set_time_limit(120s)
  (hers, other) = open_two_tabs()
  hers.type("Name of bidder 3", "Brook Ltd")
  remove_bidder(other, "Brook & Sons")
  slide(hers, :click, "Price weight", 40, 20)
  expect bidders(hers) == ["Penny Sweep", "Gleam & Co", "Dust Devils"]
  expect weights_in_use(hers) == ["20", "40", "20", "20"] and hers.count(css(".toast")) == 0
}

test "a typed weight goes with its criterion, without a message" {
  set_time_limit(120s)
  (hers, other) = open_two_tabs()
  hers.type("Green fleet weight in percent", "60")
  remove(other, "Green fleet")
  expect weights_in_use(hers) == ["47", "35", "18"]
  slide(hers, :click, "Price weight", 47, 20)
  expect weights_in_use(hers) == ["20", "53", "27"] and hers.count(css(".toast")) == 0
}

test "a typed price stays with its bidder when an earlier card goes" {
  (hers, other) = open_two_tabs()
  hers.type("Brook & Sons price", "70000o")
  remove_bidder(other, "Penny Sweep")
  expect hers.value("Brook & Sons price") == "70000o"
  expect hers.value("Dust Devils price") == "480,000"
  hers.press("enter")
  expect hers.has_text(css(".toast"), "Brook & Sons price is still £860,000.")
}

test "a typed price gives way to the other tab's, and Escape then leaves that alone" {
  (hers, other) = open_two_tabs()
  hers.type("Brook & Sons price", "700000")
  other.type("Brook & Sons price", "900000")
  expect hers.value("Brook & Sons price") == "900,000"
  hers.press("escape")
  expect hers.value("Brook & Sons price") == "900,000"
}
