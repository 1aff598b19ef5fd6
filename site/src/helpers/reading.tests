// Ways for the page tests to open a rehearsal, and to read its cards and weights.
import json
import test_tabs { BrowserTab, css, open_blank_tab }
import ../rules/rehearsal { Rehearsal }
import ../rules/samples
import ../rules/weights { Criterion }

pub fn open_rehearsal(rehearsal: Rehearsal) -> BrowserTab { open_saved(json.encode(rehearsal)) }

pub fn open_saved(text: Str) -> BrowserTab {
  tab = open_blank_tab()
  tab.store(:local, "rehearsal", text)
  tab.visit("/")
  tab
}

pub fn bidders(tab: BrowserTab) -> List<Text> {
  List.filled_by(tab.count(css(".bid")), at => tab.name_of(css(".bid:nth-child({at + 1})")))
}

pub fn places(tab: BrowserTab) -> List<Text> { tab.texts(css(".bid .place")) }
pub fn scores(tab: BrowserTab) -> List<Text> { tab.texts(css(".bid .score strong")) }
pub fn winning_prices(tab: BrowserTab) -> List<Text> { tab.texts(css(".price-tag strong")) }
pub fn price_tags(tab: BrowserTab) -> List<Text> { tab.texts(css(".price-tag p")) }

pub const sample_criteria = samples.scheme.weights.criteria()

pub fn label(criterion: Criterion) -> Text { samples.names().criterion(criterion) }

pub fn criteria(tab: BrowserTab) -> List<Text> { tab.texts(css(".weight label")) }

pub fn locked(tab: BrowserTab) -> List<Text> {
  criteria(tab).filter(name => tab.attribute("Lock {name}", "aria-pressed") == "true")
}

pub fn marks(tab: BrowserTab, color: Str) -> List<Text> { tab.texts(css(".color-{color} .mark")) }

pub fn percents(tab: BrowserTab) -> List<Text> {
  criteria(tab).map(name => tab.value("{name} weight in percent"))
}

// What the weights' boxes read, which has to be what their sliders do.
pub fn weights_in_use(tab: BrowserTab) -> List<Text> {
  boxes = percents(tab)
  expect boxes == criteria(tab).map(name => tab.value("{name} weight"))
  boxes
}

// The rehearsal as the page shows it: the weights, locks, method, prices, marks and scores.
pub fn seen(tab: BrowserTab) -> List<Text> {
  price_boxes = bidders(tab).map(it => "{it} price")
  budget_boxes: List<Text> = if tab.is_visible("Yearly budget") { ["Yearly budget"] } else { [] }
  weights_in_use(tab)
    + locked(tab)
    + (price_boxes + budget_boxes).map(it => tab.value(it))
    + tab.texts(css(".rule, .mark"))
    + scores(tab)
}

// This is apart from the page's own way of reading a price, which it's used to check.
pub fn pounds_in(stated: Str) -> Int {
  stated.replace("£", "").replace(",", "").to_int() else panic("it's a sum of money")
}

// What's saved, and whether there's anything to undo and to redo.
pub fn kept(tab: BrowserTab) -> (Text?, Bool, Bool) {
  (tab.stored(:local, "rehearsal"), tab.is_enabled("Undo"), tab.is_enabled("Redo"))
}

// Whether the note says so, which has to be the same as it's shown and as it's copied.
pub fn note_says(tab: BrowserTab, words: Str) -> Bool {
  tab.click("Copy")
  tab.click(css(".toast button"))
  is_copied = (tab.copied() else panic("it was copied")).contains(words)
  expect tab.has_text(css(".briefing"), words) == is_copied
  is_copied
}
