// Ways for the page tests to read the cards.
import test_tabs { BrowserTab, css }

pub fn places(tab: BrowserTab) -> List<Text> { tab.texts(css(".bid .place")) }
pub fn scores(tab: BrowserTab) -> List<Text> { tab.texts(css(".bid .score strong")) }
pub fn winning_prices(tab: BrowserTab) -> List<Text> { tab.texts(css(".price-tag strong")) }
pub fn price_tags(tab: BrowserTab) -> List<Text> { tab.texts(css(".price-tag p")) }
