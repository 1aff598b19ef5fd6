// Undo and Redo bring back whole sets of weights, so no proof covers what they do to a locked one.
import random
import test_tabs { BrowserTab, css, open_tab }
import ./helpers/gestures { point_along }
import ./helpers/reading { criteria, label, locked, percents, places }
import ./rules/scoring { Method }
import ./rules/weights { Criterion, Percent }

with test_tabs

test "pressing a strip, and undoing and redoing that, leave a locked weight alone" {
  tab = open_tab("/")
  tab.click("Lock Cleaning plan")
  tab.click("Fixed budget: try 50% on price, where Brook & Sons wins")
  expect percents(tab) == ["50", "30", "10", "10"] and locked(tab) == ["Cleaning plan"]
  expect places(tab)[2] == "Winner"
  tab.click("Undo")
  expect percents(tab) == ["40", "30", "15", "15"] and locked(tab) == ["Cleaning plan"]
  tab.click("Redo")
  expect percents(tab) == ["50", "30", "10", "10"] and locked(tab) == ["Cleaning plan"]
}

test "with price locked, pressing a strip only changes the method" {
  tab = open_tab("/")
  tab.click("Lock Price")
  tab.click("Fixed budget: try 40% on price, where Brook & Sons wins")
  expect percents(tab) == ["40", "30", "15", "15"] and locked(tab) == ["Price"]
  expect tab.is_visible("Yearly budget")
}

test "Undo releases a lock before it moves that weight, and Redo moves it before locking it" {
  (undo, redo) = ("ctrl+z", "ctrl+shift+z")
  tab = open_tab("/")
  tab.type("Price weight", "60")
  tab.click("Lock Price")
  tab.press(undo)
  expect percents(tab) == ["60", "20", "10", "10"] and locked(tab) == []
  tab.press(undo)
  expect percents(tab) == ["40", "30", "15", "15"] and locked(tab) == []
  tab.press(redo)
  expect percents(tab) == ["60", "20", "10", "10"] and locked(tab) == []
  tab.press(redo)
  expect percents(tab) == ["60", "20", "10", "10"] and locked(tab) == ["Price"]
}

test "a lock that's set in the middle of a drag is still a step of its own" {
  tab = open_tab("/")
  point_along(tab, "Price weight", 40)
  tab.pointer_down()
  point_along(tab, "Price weight", 0)
  tab.fire_event("Lock Cleaning plan", "click")  // A second finger could do this.
  point_along(tab, "Price weight", 100)
  tab.pointer_up()
  expect percents(tab) == ["50", "50", "0", "0"] and locked(tab) == ["Cleaning plan"]
  tab.click("Undo")
  expect percents(tab) == ["0", "50", "25", "25"] and locked(tab) == ["Cleaning plan"]
  tab.click("Undo")
  expect percents(tab) == ["0", "50", "25", "25"] and locked(tab) == []
}

test "Start over keeps the locked weights, and the rest share as they did at first" {
  tab = open_tab("/")
  tab.type("Price weight", "60")
  for name in ["Price", "Local jobs"] { tab.click("Lock {name}") }
  tab.type("Green fleet weight", "25")
  tab.click("Start over")
  expect percents(tab) == ["60", "20", "10", "10"] and locked(tab) == ["Price", "Local jobs"]
  tab.click("Undo")
  expect percents(tab) == ["60", "5", "25", "10"] and locked(tab) == ["Price", "Local jobs"]
  tab.click("Redo")
  expect percents(tab) == ["60", "20", "10", "10"] and locked(tab) == ["Price", "Local jobs"]
}

test "a lock that's set in one tab holds in another" {
  (first, second) = (open_tab("/"), open_tab("/"))
  second.type("Price weight", "60")
  first.click("Lock Cleaning plan")
  expect second.is_disabled("Undo")
  second.type("Price weight", "70")
  for tab in [first, second] {
    expect percents(tab) == ["70", "20", "5", "5"] and locked(tab) == ["Cleaning plan"]
  }
}

type Step =
  | slide(Criterion, Percent)
  | toggle(Criterion)
  | press_strip(Method)
  | undo
  | redo
  | start_over
  | reload

// A page is too slow for hundreds of short generated runs, so this draws the steps of a few long
// ones.
fn draw_step(edit rng: random.Rng) -> Step {
  criterion = reading.sample_criteria[rng.below(4)]
  match rng.below(30) {
    0..=6 => :slide(criterion, rng.below(101))
    7..=11 => :toggle(criterion)
    12..=15 => :press_strip(Method.all[rng.below(2)])
    16..=22 => :undo
    23..=27 => :redo
    28 => :start_over
    else => :reload
  }
}

fn take_step(tab: BrowserTab, step: Step) {
  match step {
    :slide(criterion, percent) => if tab.is_enabled("{label(criterion)} weight") {
      tab.type("{label(criterion)} weight", "{percent}")
    }
    :toggle(criterion) => tab.click("Lock {label(criterion)}")
    :press_strip(method) => tab.click(css(".method-{method.name} .stretch:first-child"))
    :undo => if tab.is_enabled("Undo") { tab.click("Undo") }
    :redo => if tab.is_enabled("Redo") { tab.click("Redo") }
    :start_over => tab.click("Start over")
    :reload => tab.reload()
  }
}

test "whatever is pressed, a locked weight never moves" {
  set_time_limit(120s)
  var rng = random.new(each(1, 2, 3))
  tab = open_tab("/")
  for _ in 0..50 {
    step = draw_step(edit rng)
    (was, held) = (percents(tab), locked(tab))
    take_step(tab, step)
    now = percents(tab)
    expect now.sum(it => it.to_int() else panic("it's a number")) == 100
    for at, name in criteria(tab) { expect not held.has(name) or now[at] == was[at] }
    if step is :slide(_, _) | :press_strip(_) | :start_over | :reload { expect locked(tab) == held }
  }
}
