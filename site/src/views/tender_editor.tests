import test_tabs { css, open_tab }
import ../helpers/editing { expect_refusal, open_editor, rename }
import ../helpers/reading { criteria, percents, price_tags, scores }

with test_tabs

const bad_names: List<(Text, Text)> = [
  ("price", "You already have “Price”. Choose a different name."),
  (" LOCAL JOBS ", "You already have “Local jobs”."),
  ("Liability insurance", "You already have “Liability insurance”."),
  ("   ", "A name needs 1 to 40 characters."),
  ("x".repeat(41), "A name needs 1 to 40 characters."),
]

test "a bad name is refused with a reason, and is no step" {
  set_time_limit(120s)
  tab = open_tab("/")
  open_editor(tab)
  for (typed, why) in bad_names {
    tab.type("Name of Green fleet", typed)
    tab.press("enter")
    expect tab.value("Name of Green fleet") == "Green fleet"
    expect_refusal(tab, why)
    for noun in ["criterion", "requirement"] {
      tab.type("New {noun}", typed)
      tab.click("Add {noun}")
      expect tab.value("New {noun}") == typed
      expect_refusal(tab, why)
    }
  }

  tab.click("Done")
  expect tab.is_disabled("Undo") and tab.stored(:local, "rehearsal") is none
  rename(tab, "Green fleet", " GREEN fleet ")
  expect criteria(tab) == ["Price", "Cleaning plan", "GREEN fleet", "Local jobs"]
}

test "a new name shows everywhere, even if its weight is locked, and is saved" {
  tab = open_tab("/")
  tab.click("Lock Local jobs")
  rename(tab, "Local jobs", "NVQ training")
  rename(tab, "Liability insurance", "PL cover")
  tab.reload()
  expect scores(tab) == ["61.0", "74.8", "73.3", "–"] and tab.is_disabled("NVQ training weight")
  expect tab.value("Brook & Sons mark for NVQ training") == "9"
  expect not tab.is_checked("Dust Devils has PL cover")
  expect price_tags(tab)[3].ends_with("It fails a mandatory requirement: PL cover.")
  tab.click("Copy")
  copied = tab.copied() else ""
  expect copied.contains("NVQ training 15%.") and copied.contains("- NVQ training: £24,935")
}

test "closing the editor keeps a name that's been typed, as one step" {
  tab = open_tab("/")
  open_editor(tab)
  tab.type("Name of Green fleet", "Vans")
  tab.click("Done")
  expect criteria(tab)[2] == "Vans"
  open_editor(tab)
  tab.press("ctrl+z")
  tab.click("Done")
  expect criteria(tab)[2] == "Green fleet" and tab.is_disabled("Undo")
}

test "Start over brings back the names, unless a renamed criterion is locked" {
  tab = open_tab("/")
  rename(tab, "Green fleet", "GREEN fleet")
  rename(tab, "Liability insurance", "PL cover")
  tab.click("Lock GREEN fleet")
  tab.type("Price weight", "55")
  tab.click("Start over")
  expect_refusal(tab, "To start over, unlock GREEN fleet, which you added or renamed.")
  expect percents(tab) == ["55", "20", "15", "10"]
  tab.click("Lock GREEN fleet")
  tab.click("Start over")
  expect criteria(tab)[2] == "Green fleet" and tab.is_checked("Gleam & Co has Liability insurance")
}

test "Escape closes the editor, and drops a name that hasn't been entered" {
  tab = open_tab("/")
  open_editor(tab)
  tab.type("Name of Green fleet", "Vans")
  tab.press("escape")
  expect criteria(tab)[2] == "Green fleet" and tab.is_disabled("Undo")
  expect tab.is_focused("Edit criteria and requirements")
}

test "a new name waits for its own Enter, and Done drops it" {
  tab = open_tab("/")
  open_editor(tab)
  tab.type("New criterion", "Noise")
  tab.type("New requirement", "ISO 14001")
  tab.click("Done")
  expect criteria(tab).size == 4 and tab.is_disabled("Undo")
  expect not tab.is_visible("Gleam & Co has ISO 14001")

  open_editor(tab)
  expect tab.value("New criterion") == "" and tab.value("New requirement") == ""
  tab.type("New criterion", "Noise")
  tab.type("New requirement", "ISO 14001")
  tab.press("enter")
  expect tab.value("New criterion") == "Noise" and tab.value("New requirement") == ""
  tab.click("Done")
  expect criteria(tab).size == 4 and tab.is_visible("Gleam & Co has ISO 14001")
}
