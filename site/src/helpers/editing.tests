// Ways for the page tests to edit a rehearsal. Those that need the editor close it again.
import test_tabs { BrowserTab, css }

pub fn open_editor(tab: BrowserTab) { tab.click("Edit criteria and requirements") }

fn enter(tab: BrowserTab, field: Str, typed: Str) {
  open_editor(tab)
  tab.type(field, typed)
  tab.press("enter")
  tab.click("Done")
}

pub fn rename(tab: BrowserTab, name: Str, typed: Str) { enter(tab, "Name of {name}", typed) }

pub fn add_criterion(tab: BrowserTab, typed: Str) { enter(tab, "New criterion", typed) }

pub fn add_requirement(tab: BrowserTab, typed: Str) { enter(tab, "New requirement", typed) }

pub fn remove(tab: BrowserTab, name: Str) {
  open_editor(tab)
  tab.click("Remove {name}")
  tab.click("Done")
}

pub fn set_minimum(tab: BrowserTab, name: Str, minimum: Int?) {
  open_editor(tab)
  tab.type("Minimum mark for {name}", if minimum is some(least) { "Min {least}" } else { "No min" })
  tab.click("Done")
}

pub fn rename_bidder(tab: BrowserTab, number: Int, typed: Str) {
  tab.type("Name of bidder {number}", typed)
  tab.press("enter")
}

pub fn remove_bidder(tab: BrowserTab, name: Str) {
  tab.click("More for {name}")
  tab.click("Remove")
}

// The list's box stays open if it's refused.
pub fn use_weights(tab: BrowserTab, typed: Str) {
  if not tab.is_visible(list_field) { tab.click("Enter all weights") }
  tab.type(list_field, typed)
  tab.click("Use these weights")
}

pub const list_field = "Weights, in this order"

// Reads the one reason that's showing, and dismisses it.
pub fn expect_refusal(tab: BrowserTab, reason: Str) {
  expect tab.has_text(css(".toast"), reason)
  tab.click(css(".toast button"))
}
