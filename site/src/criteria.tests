import test_tabs { css, open_tab }
import ./helpers/editing { add_criterion, expect_refusal, remove, rename, set_minimum }
import ./helpers/reading { criteria, locked, marks, note_says, percents, price_tags, scores }

with test_tabs

test "a criterion can be added, weighted, marked, removed and brought back" {
  set_time_limit(120s)
  tab = open_tab("/")
  opening = (scores(tab), price_tags(tab))
  add_criterion(tab, "Social value")
  expect percents(tab) == ["40", "30", "15", "15", "0"] and locked(tab) == []
  for color in ["yellow", "violet", "green", "coral"] { expect marks(tab, color)[3] == "5/10" }
  expect (scores(tab), price_tags(tab)) == opening
  expect scores(tab)[1] == "74.8"
    and price_tags(tab)[1].starts_with("Still wins at up to £1,232,698 ")

  tab.type("Social value weight", "20")
  expect percents(tab) == ["32", "24", "12", "12", "20"]
  tab.type("Brook & Sons mark for Social value", "9")
  expect note_says(tab, "Brook & Sons beats Gleam & Co by 76.6 points to 69.8.")
  expect price_tags(tab)[2].starts_with("Still wins at up to £1,204,089 ")
  expect tab.texts(css(".worth:last-child > *")) == ["Social value", "£42,666"]

  remove(tab, "Social value")
  expect percents(tab) == ["40", "30", "15", "15"] and (scores(tab), price_tags(tab)) == opening
  tab.click("Undo")
  for _ in 0..2 {
    expect percents(tab) == ["32", "24", "12", "12", "20"] and marks(tab, "green")[3] == "9/10"
    tab.reload()
  }
}

test "marks stay with their own criteria, and not with a name" {
  set_time_limit(120s)
  tab = open_tab("/")
  tab.click("Lock Price")
  rename(tab, "Local jobs", "NVQ training")
  remove(tab, "Cleaning plan")
  expect note_says(tab, "The weights are: Price 40%, Green fleet 30%, NVQ training 30%.")
  expect marks(tab, "violet") == ["9/10", "6/10"] and marks(tab, "green") == ["6/10", "9/10"]
  expect note_says(tab, "Brook & Sons beats Gleam & Co by 74.8 points to 67.3.")
  expect price_tags(tab)[2].starts_with("Still wins at up to £1,149,999 ")

  add_criterion(tab, "Cleaning plan")
  for _ in 0..2 { tab.click("Add a bidder") }
  expect criteria(tab) == ["Price", "Green fleet", "NVQ training", "Cleaning plan"]
  expect marks(tab, "blue") == ["10/10", "5/10", "5/10"]
  expect marks(tab, "pink") == ["5/10", "10/10", "5/10"]
}

test "a criterion can't be removed if that would move a locked weight" {
  set_time_limit(120s)
  held: List<Text> = ["Price", "Cleaning plan", "Green fleet"]
  tab = open_tab("/")
  for name in held { tab.click("Lock {name}") }
  remove(tab, "Green fleet")
  expect_refusal(tab, "Green fleet is locked. Unlock its weight to remove it.")
  remove(tab, "Local jobs")
  expect_refusal(tab, "Every other weight is locked, so none can take the share of Local jobs.")

  add_criterion(tab, "Social value")
  remove(tab, "Local jobs")
  expect percents(tab) == ["40", "30", "15", "15"] and locked(tab) == held
  expect note_says(tab, "Gleam & Co beats Brook & Sons by 73.3 points to 67.3.")

  tab.click("Lock Social value")
  add_criterion(tab, "Noise")
  expect percents(tab) == ["40", "30", "15", "15", "0"]
  remove(tab, "Noise")
  expect percents(tab) == ["40", "30", "15", "15"] and locked(tab) == criteria(tab)
}

test "the last quality criterion stays, and trying to remove it is no step" {
  set_time_limit(120s)
  tab = open_tab("/")
  for name in ["Cleaning plan", "Green fleet", "Local jobs"] { remove(tab, name) }
  expect_refusal(tab, "Local jobs is your last quality criterion.")
  expect criteria(tab) == ["Price", "Local jobs"]
  expect tab.is_visible("Move one and the others give way. Lock any that you've settled on.")
  tab.click("Undo")
  expect criteria(tab) == ["Price", "Green fleet", "Local jobs"]
}

test "Start over says what to unlock, until it can keep the locks" {
  set_time_limit(120s)
  tab = open_tab("/")
  sample = criteria(tab)
  add_criterion(tab, "Social value")
  tab.type("Social value weight", "20")
  tab.click("Lock Social value")
  tab.click("Start over")
  expect_refusal(tab, "To start over, unlock Social value, which you added or renamed.")

  short = "unlock Price, Cleaning plan, Green fleet or Local jobs, so that the sample's weights can"
  for name in sample { tab.click("Lock {name}") }
  tab.click("Start over")
  expect_refusal(tab, "unlock Social value, which you added or renamed. Also {short} reach 100%.")
  tab.click("Lock Social value")
  tab.click("Start over")
  expect_refusal(tab, "To start over, {short} reach 100%.")
  expect percents(tab) == ["32", "24", "12", "12", "20"] and locked(tab) == sample

  for name in sample[1..] { tab.click("Lock {name}") }
  set_minimum(tab, "Cleaning plan", 5)
  tab.click("Start over")
  expect criteria(tab) == sample and percents(tab) == ["32", "34", "17", "17"]
  expect locked(tab) == ["Price"] and tab.count(css(".minimum")) == 0
}

test "an editor that's open follows what another tab removes and adds" {
  set_time_limit(120s)
  (first, second) = (open_tab("/"), open_tab("/"))
  editing.open_editor(first)
  remove(second, "Green fleet")
  add_criterion(second, "Social value")
  first.click("Remove Local jobs")
  first.click("Done")
  for tab in [first, second] {
    expect criteria(tab) == ["Price", "Cleaning plan", "Social value"]
  }
}
