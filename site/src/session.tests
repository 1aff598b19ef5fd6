import json
import test_tabs { css, open_tab }
import ./helpers/editing
import ./helpers/gestures { point_along }
import ./helpers/reading { open_saved, percents, places }

with test_tabs

test "Undo takes back a whole burst of typing, and Redo restores it" {
  tab = open_tab("/")
  expect tab.is_disabled("Undo")
  for typed in ["7", "700", "700000"] { tab.type("Brook & Sons price", typed) }
  tab.click("Undo")
  expect tab.value("Brook & Sons price") == "860,000" and tab.is_disabled("Undo")
  tab.click("Redo")
  expect tab.value("Brook & Sons price") == "700,000" and tab.is_disabled("Redo")
}

test "a drag that touches 100% keeps the proportions, and is one step" {
  tab = open_tab("/")
  point_along(tab, "Price weight", 40)
  tab.pointer_down()
  for percent in [70, 100, 20, 0] { point_along(tab, "Price weight", percent) }
  tab.pointer_up()
  expect percents(tab) == ["0", "50", "25", "25"]
  tab.press("ctrl+z")
  expect percents(tab) == ["40", "30", "15", "15"] and tab.is_disabled("Undo")
}

test "a drag that ends where it began is no step, and leaves Redo its work" {
  set_time_limit(120s)
  tab = open_tab("/")
  tab.type("Brook & Sons price", "700000")
  tab.click("Undo")
  point_along(tab, "Price weight", 40)
  tab.pointer_down()
  for percent in [90, 40] { point_along(tab, "Price weight", percent) }
  tab.pointer_up()
  expect percents(tab) == ["40", "30", "15", "15"]
  expect tab.is_disabled("Undo")
  tab.click("Redo")
  expect tab.value("Brook & Sons price") == "700,000"
}

test "each price that's entered is a step of its own" {
  tab = open_tab("/")
  for typed in ["700000", "750000"] {
    tab.type("Brook & Sons price", typed)
    tab.press("enter")
  }

  tab.click("Undo")
  expect tab.value("Brook & Sons price") == "700,000"
}

test "each move of a slider is a step of its own" {
  tab = open_tab("/")
  for percent in ["60", "80"] { tab.type("Price weight", percent) }
  tab.click("Undo")
  expect percents(tab) == ["60", "20", "10", "10"]
}

test "typing that's abandoned leaves nothing to undo" {
  tab = open_tab("/")
  tab.type("Brook & Sons price", "7")
  tab.press("escape")
  tab.press("tab")
  expect tab.is_disabled("Undo")
}

test "starting over can be undone, and a new change ends Redo" {
  tab = open_tab("/")
  tab.click("Add a bidder")
  tab.click("Start over")
  expect places(tab).size == 4
  tab.click("Undo")
  expect places(tab).size == 5
  tab.type("Price weight", "10")
  expect tab.is_disabled("Redo")
}

test "a reload keeps the weights, the locks, the method and the bids" {
  tab = open_tab("/")
  tab.click("Lock Green fleet")
  tab.type("Price weight", "55")
  tab.click("Fixed budget")
  tab.type("Brook & Sons price", "1300000")
  tab.reload()
  expect percents(tab) == ["55", "20", "15", "10"] and tab.is_disabled("Green fleet weight")
  expect places(tab) == ["2nd", "Winner", "Over budget", "Ruled out"]
}

test "what's undone stays undone after a reload" {
  tab = open_tab("/")
  tab.click("Add a bidder")
  tab.click("Undo")
  tab.reload()
  expect places(tab).size == 4
}

test "two tabs share one rehearsal, and neither undoes the other's work" {
  (first, second) = (open_tab("/"), open_tab("/"))
  first.click("Fixed budget")
  first.type("Brook & Sons price", "700000")
  second.type("Price weight", "60")
  second.type("Brook & Sons price", "900000")
  expect percents(first) == ["60", "20", "10", "10"]
  expect first.value("Brook & Sons price") == "900,000" and first.is_disabled("Undo")
}

const lost_message = "Your saved rehearsal couldn't be read, so this is the sample."

test "a rehearsal that can't be read is mentioned until the first change" {
  tab = open_tab("/")
  expect not tab.is_visible(lost_message)
  tab.type("Price weight", "60")
  text = tab.stored(:local, "rehearsal") else panic("it was saved")
  tab.store(:local, "rehearsal", text.first_bytes(text.size / 2), is_heard: false)
  for _ in 0..2 {
    tab.reload()
    expect tab.is_visible(lost_message) and percents(tab) == ["40", "30", "15", "15"]
  }

  tab.type("Price weight", "20")
  expect not tab.is_visible(lost_message)
  tab.reload()
  expect percents(tab) == ["20", "40", "20", "20"] and not tab.is_visible(lost_message)
}

test "whatever the damage, it's mentioned, and no press that changes nothing erases it" {
  set_time_limit(240s)
  whole = json.encode(samples.opening())
  damaged: Text = each(
    "",
    "null",
    whole.first_bytes(whole.size - 1),
    whole.replace("[40,30,", "[41,30,"),
    whole.replace("640000", "0"),
  )

  tab = open_saved(damaged)
  always(
    () => tab.is_visible(lost_message) and tab.stored(:local, "rehearsal") == damaged,
    () => {
      for keys in ["ctrl+z", "ctrl+shift+z"] { tab.press(keys) }
      for button in ["Lowest bid", "Start over", "Copy"] { tab.click(button) }
      for key in ["end", ","] { tab.press_in("Brook & Sons price", key) }
      for (field, typed) in [
        ("Price weight in percent", "40%"),
        ("Price weight in percent", "abc"),
        ("Brook & Sons price", "abc"),
      ] {
        tab.type(field, typed)
        tab.press("enter")
      }

      for typed in ["40 30 15 15", "60 40"] { editing.use_weights(tab, typed) }
    },
  )
}

test "the message is on a phone's first screen, and not on a printout" {
  set_time_limit(120s)
  tab = open_saved("damaged")
  tab.resize(390, 800)
  expect tab.bounding_box(css(".alert", text: lost_message)).y < 300.0
  tab.set_printing(true)
  expect not tab.is_visible(lost_message)
}

test "any change ends the message, and undoing it doesn't bring that back" {
  set_time_limit(120s)
  tab = open_saved("damaged")
  tab.click(each("Lock Price", "Fixed budget", "Add a bidder", "See it without them"))
  expect not tab.is_visible(lost_message)
  tab.click("Undo")
  expect not tab.is_visible(lost_message)
  expect tab.stored(:local, "rehearsal") == json.encode(samples.opening())
}

test "so does a change that can't be saved" {
  tab = open_saved("damaged")
  tab.set_storage_full(true)
  tab.type("Price weight", "60")
  expect percents(tab)[0] == "60" and not tab.is_visible(lost_message)
}

test "the message follows what another tab saves" {
  (first, second) = (open_saved("damaged"), open_tab("/"))
  first.store(:local, "rehearsal", "still damaged")
  expect first.is_visible(lost_message)
  second.type("Price weight", "60")
  expect percents(first)[0] == "60" and not first.is_visible(lost_message)

  // An open tab keeps her rehearsal, so it mustn't call that the sample.
  second.store(:local, "rehearsal", "damaged again")
  expect percents(second)[0] == "60" and not second.is_visible(lost_message)
}
