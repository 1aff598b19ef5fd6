// Whatever she types, and whatever was saved, each name can be seen and told from the others.
import json
import test_tabs { css, open_tab }
import ./editing { expect_refusal, open_editor }
import ./reading { criteria, locked, open_saved, scores, weights_in_use }
import ./rules/samples

with test_tabs

test "a new criterion or requirement can't be invisible, or differ only in its spaces" {
  set_time_limit(120s)
  noun = each("criterion", "requirement")
  tab = open_tab("/")
  open_editor(tab)
  for (typed, why) in [
    ("Green  fleet", "You already have “Green fleet”."),
    ("Green\u{a0}fleet", "You already have “Green fleet”."),
    ("\u{200b}", "A name needs 1 to 40 characters."),
  ] {
    tab.type("New {noun}", typed)
    tab.press("enter")
    expect_refusal(tab, why)
  }

  expect tab.stored(:local, "rehearsal") is none
  tab.type("New {noun}", "Greenfleet")
  tab.press("enter")
  expect tab.value("Name of Greenfleet") == "Greenfleet"
}

// The sample, as an earlier page saved it with Price locked at 45%.
fn earlier_save() -> Text {
  var draft = samples.opening()
  draft.scheme.weights = draft.scheme.weights.moved(:price, 45)
  draft.scheme.weights.toggle_lock(:price)
  json.encode(draft)
}

test "a save with such names opens with the same figures, and they're told apart" {
  tab = open_saved(
    earlier_save().replace("Local jobs", "Green  fleet").replace("Cleaning plan", "\u{200b}")
  )

  expect criteria(tab) == ["Price", "Unnamed", "Green fleet", "Green fleet (2)"]
  expect weights_in_use(tab) == ["45", "27", "14", "14"] and locked(tab) == ["Price"]
  expect scores(tab) == ["64.2", "73.0", "73.4", "–"] and tab.is_disabled("Undo")
}
