import test_tabs { css, open_tab }
import ../helpers/reading { places, price_tags, scores }

with test_tabs

test "each card shows its place, its score and its winning price" {
  tab = open_tab("/")
  expect places(tab) == ["3rd", "Winner", "2nd", "Ruled out"]
  expect scores(tab) == ["61.0", "74.8", "73.3", "–"]
  expect price_tags(tab) == [
    "Would win at up to £244,375 £395,625 below its bid",
    "Still wins at up to £1,232,698 £82,698 above its bid",
    "Would win at up to £818,915 £41,085 below its bid",
    "Out of reach No price wins It fails a mandatory requirement: Liability insurance.",
  ]
}

test "a card's bar is split by where its points come from" {
  tab = open_tab("/")
  for (name, width) in [("price", "22.3"), ("cleaning", "30"), ("fleet", "13.5"), ("jobs", "9")] {
    style = tab.attribute(css(".bid.color-violet .bar .criterion-{name}"), "style") else ""
    expect style.contains("width: {width}%")
  }
}
