// Ways for the page tests to open a rehearsal, and to read its cards and weights.
import json
import test_tabs { BrowserTab, css, open_blank_tab }
import ./rules/rehearsal { Rehearsal }
import ./rules/weights { Criterion }

pub fn open_rehearsal(rehearsal: Rehearsal) -> BrowserTab { open_saved(json.encode(rehearsal)) }

pub fn open_saved(text: Str) -> BrowserTab {
  tab = open_blank_tab()
  tab.store(:local, "rehearsal", text)
  tab.visit("/")
  tab
}

pub fn places(tab: BrowserTab) -> List<Text> { tab.texts(css(".bid .place")) }
pub fn scores(tab: BrowserTab) -> List<Text> { tab.texts(css(".bid .score strong")) }
pub fn winning_prices(tab: BrowserTab) -> List<Text> { tab.texts(css(".price-tag strong")) }
pub fn price_tags(tab: BrowserTab) -> List<Text> { tab.texts(css(".price-tag p")) }

pub fn percents(tab: BrowserTab) -> List<Text> {
  Criterion.all.map(criterion => tab.value("{criterion.label} weight in percent"))
}
