// Ways for the page tests to read the cards and the weights.
import test_tabs { BrowserTab, css }
import ./rules/weights { Criterion }

pub fn places(tab: BrowserTab) -> List<Text> { tab.texts(css(".bid .place")) }
pub fn scores(tab: BrowserTab) -> List<Text> { tab.texts(css(".bid .score strong")) }
pub fn winning_prices(tab: BrowserTab) -> List<Text> { tab.texts(css(".price-tag strong")) }
pub fn price_tags(tab: BrowserTab) -> List<Text> { tab.texts(css(".price-tag p")) }

pub fn percents(tab: BrowserTab) -> List<Text> {
  Criterion.all.map(criterion => tab.value("{criterion.label} weight in percent"))
}
