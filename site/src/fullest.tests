// The largest tender that the limits allow.
import test_tabs { BrowserTab, css }
import ./helpers/editing { list_field, open_editor }
import ./helpers/gestures { point_along }
import ./helpers/reading { criteria, open_rehearsal, percents, places }
import ./rules/naming { Item }
import ./rules/rehearsal { Rehearsal }
import ./rules/samples
import ./rules/tender

with test_tabs

// Each name is the stem, which has 39 characters, and one more.
fn fullest(stem: Str) -> Rehearsal {
  var draft = samples.opening()
  for number in 0..3 { tender.add_quality(edit draft, "Criterion {number}") }
  for number in 0..4 { tender.add_requirement(edit draft, "Requirement {number}") }
  while samples.newcomer(draft.bids) is some(firm) { draft.bids.push(firm) }
  for quality in copy draft.scheme.weights.qualities {
    draft.scheme.weights = draft.scheme.weights.moved(quality.criterion, 12)
    draft.scheme.minimums[Int(quality)] = 2
  }

  items = draft.scheme.weights.qualities.map(it => Item.quality(it))
    + draft.scheme.requirements.map(it => Item.requirement(it))
  for at, item in items { draft.names.set(item, "{stem}{at.hex(1)}") }
  draft
}

const stems: List<Text> = ["W".repeat(39), "Social value and community engagement W"]

fn expect_apart(tab: BrowserTab, selector: Str) {
  boxes = tab.bounding_boxes(css(selector))
  expect boxes.size > 1
  for at, box in boxes { expect not boxes[..at].any(it => it.overlaps(box)) }
}

test "nothing overlaps or scrolls sideways, and every weight and method can be reached" {
  set_time_limit(480s)
  tab = open_rehearsal(fullest(stems[each(0, 1)]))
  for width in [320, 390, 1280] {
    tab.resize(width, 800)
    expect not tab.overflows_horizontally(css("html, .controls, .panel, .bid, .price-tag, .worth"))
    expect_apart(tab, ".weight > *")
    expect_apart(tab, ".color-violet :is(.name, .grade, .points, [type=range], label)")
    for target in criteria(tab).map(it => "{it} weight") + ["Lowest bid", "Fixed budget"] {
      tab.focus(target)
      control = tab.bounding_box(target)
      expect 0.0 < control.y + control.height / 2.0 < 800.0
      expect width == 1280 or not control.overlaps(tab.bounding_box(css(".scoreboard")))
    }

    open_editor(tab)
    expect not tab.overflows_horizontally(css("dialog"))
    expect tab.bounding_box(css("dialog")).width <= F64(width)
    expect_apart(tab, ".item > *")
    tab.click("Done")
  }

  tab.resize(718, 1000)  // That's a sheet of A4, less its margins.
  tab.set_printing(true)
  expect not tab.overflows_horizontally(css("html"))
}

test "a list of weights and its reason are in sight, however long either is" {
  set_time_limit(480s)
  var draft = fullest(stems[0])
  for criterion in draft.scheme.weights.criteria() { draft.scheme.weights.toggle_lock(criterion) }
  tab = open_rehearsal(draft)
  for (width, height) in [(320, 640), (390, 800), (1280, 800)] {
    tab.resize(width, height)
    for pasted in ["100\n0\n0\n0\n0\n0\n0\n", "W".repeat(5000), "1\n".repeat(5000)] {
      tab.press_in("Enter all weights", "enter")
      tab.paste(list_field, pasted)
      tab.press("enter")
      expect not tab.overflows_horizontally(css("html, .controls, .panel, .all-weights *"))
      for target in [css(".all-weights textarea"), css(".all-weights [role=alert]")] {
        box = tab.bounding_box(target)
        expect 0.0 <= box.y and (box.y + box.height).floor() <= F64(height)
        expect width == 1280 or not box.overlaps(tab.bounding_box(css(".scoreboard")))
      }

      tab.press("escape")
    }
  }
}

test "a seventh criterion or requirement can't be added, and the page says why" {
  set_time_limit(120s)
  tab = open_rehearsal(fullest(stems[0]))
  open_editor(tab)
  expect tab.is_visible("There's room for 6 quality criteria. Remove one to add another.")
  expect tab.is_visible("There's room for 6 requirements. Remove one to add another.")
  expect not tab.is_visible("New criterion") and not tab.is_visible("New requirement")
  for last in ["0", "6"] { tab.click("Remove {stems[0]}{last}") }
  expect tab.is_visible("New criterion") and tab.is_visible("New requirement")
}

test "the last weight's slider follows a drag" {
  set_time_limit(240s)
  tab = open_rehearsal(fullest(stems[0]))
  tab.resize(each(390, 1280), 800)
  slider = "{stems[0]}5 weight"
  tab.focus(slider)
  box = tab.bounding_box(slider)
  point_along(tab, slider, 12)
  tab.pointer_down()
  for percent in [50, 100, 0] {
    point_along(tab, slider, percent)
    expect percents(tab)[6] == "{percent}" and tab.bounding_box(slider) == box
  }
}

test "a mark's slider holds still as it passes the minimum" {
  set_time_limit(240s)
  stem = stems[each(0, 1)]
  tab = open_rehearsal(fullest(stem))
  tab.resize(1280, 800)
  slider = "Gleam & Co mark for {stem}5"
  before = tab.bounding_box(slider).y - tab.bounding_box(css(".bids")).y
  for (mark, is_out) in [("10", false), ("1", true), ("2", false)] {
    tab.type(slider, mark)
    expect (places(tab)[1] == "Ruled out") == is_out
    expect (tab.bounding_box(slider).y - tab.bounding_box(css(".bids")).y - before).abs() < 1.0
  }
}

test "each criterion has its own style in the bars, and the same in all of them" {
  set_time_limit(120s)
  var draft = fullest(stems[1])
  for id in samples.scheme.weights.qualities[..each(0, 3)] {
    tender.remove_quality(edit draft, id)
    tender.add_quality(edit draft, "In place of {id.name}")
  }

  for criterion in draft.scheme.weights.criteria() {
    draft.scheme.weights = draft.scheme.weights.moved(criterion, 15)
  }

  tab = open_rehearsal(draft)
  styles = [".weights", ".bid.color-violet"].map(owner => {
    List
      .filled_by(7, at => tab.attribute(css("{owner} .bar > :nth-child({at + 1})"), "class"))
      .filter_map(
        it => (try it).words()
          .list()
          .first_where(word => word.starts_with("criterion-"))
          .map(word => "{word}")
      )
  })

  expect styles[0] == styles[1] and Set.of(styles[0]).size == 7
}
