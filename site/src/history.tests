// Holds Undo and Redo to a plain list of what the buyer has seen.
import random
import test_tabs { BrowserTab, css, open_tab }
import ./helpers/editing { use_weights }
import ./helpers/reading { seen }
import ./rules/scoring { Method }
import ./rules/weights { Criterion }

with test_tabs

// There are few values to choose from, so that many edits change nothing.
fn make_an_edit(tab: BrowserTab, edit rng: random.Rng) {
  label = reading.label(reading.sample_criteria[rng.below(4)])
  method = Method.all[rng.below(2)]
  match rng.below(13) {
    0..=3 => if tab.is_enabled("{label} weight") {
      field = "{label} weight in percent"
      same = "0{tab.value("{label} weight")}"  // The zero makes the field report it.
      tab.type(field, if rng.chance(0.5) { same } else { "{25 * rng.below(5)}" })
      tab.press("enter")
    }
    4 => tab.click("Lock {label}")
    5 => tab.click(css(".method-{method.name} .stretch:first-child"))
    6 => tab.click(method.label)
    7 => tab.type("Brook & Sons mark for Local jobs", "{8 + rng.below(2)}")
    8 => {
      tab.type("Brook & Sons price", if rng.chance(0.5) { "860000" } else { "9" })
      tab.press("enter")
    }
    9..=11 => use_weights(tab, ["40 30 15 15", "25 25 25 25", "25 25 25 20"][rng.below(3)])
    else => tab.click("Start over")
  }
}

test "Undo and Redo step through just the changes that could be seen" {
  set_time_limit(240s)
  var rng = random.new(each(1, 2, 3))
  tab = open_tab("/")
  var steps: List<List<Text>> = [seen(tab)], at = 0
  for _ in 0..50 {
    roll = rng.below(10)
    if roll < 3 and at > 0 {
      tab.click("Undo")
      at -= 1
    } else if roll < 5 and at < steps.size - 1 {
      tab.click("Redo")
      at += 1
    } else {
      make_an_edit(tab, edit rng)
      now = seen(tab)
      if now != steps[at] {
        at += 1
        steps.truncate(at)
        steps.push(now)
      }
    }

    expect seen(tab) == steps[at]
    expect tab.is_enabled("Undo") == (at > 0) and tab.is_enabled("Redo") == (at < steps.size - 1)
  }
}
