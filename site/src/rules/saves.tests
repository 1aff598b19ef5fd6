import random
import unicode
import ../helpers/generators { draw_tender }
import ./likeness { is_blank, likeness_key }
import ./naming { Item, Names, disguise }
import ./bid { Quality, Requirement }
import ./samples

const items: List<Item> =
  Quality.all.map(it => Item.quality(it)) + Requirement.all.map(it => Item.requirement(it))

test "a save with names that can be told apart opens just as it was" (seed: u32) {
  var rng = random.new(seed)
  drawn = draw_tender(edit rng)
  expect read_save(json.encode(drawn)) == drawn
}

test "any earlier names are mended, and nothing else changes" (seed: u32) {
  var rng = random.new(seed)
  var typed = List<Text>()
  while typed.size < items.size {
    plain = ["", "Price", "Vans", "Vans (2)", "Unnamed", "Green fleet"][rng.below(6)]
    name = unicode.trim(disguise(edit rng, plain))

    // This is all that the earlier page asked.
    is_taken = (typed + ["Price"]).any(it => unicode.equals_no_case(it, name))
    if not name.is_empty() and not is_taken { typed.push(name) }
  }

  names = Names(List.filled_by(items.size, at => (items[at], typed[at])))
  was = Rehearsal { ..draw_tender(edit rng), names }
  now = read_save(json.encode(was)) else panic("it opens")
  expect now == Rehearsal { ..was, names: now.names }
  shown = items.map(it => now.names.name(it)) + ["Price"]
  expect Set.of(shown.map(it => likeness_key(it))).size == shown.size
  expect not shown.any(it => is_blank(it))
}

test "the first of two keeps its name, and a long one makes room for its number" {
  stem = "{"x".repeat(36)} y"
  saved = json.encode(samples.opening())
    .replace("Cleaning plan", stem)
    .replace("Green fleet", stem.replace(" ", "  "))
    .replace("Local jobs", "Price\u{200b} (2)")
    .replace("Liability insurance", "Price\u{200b}")
  names = (read_save(saved) else panic("it opens")).names
  expect names.criterion(:cleaning) == stem and names.criterion(:fleet) == "{"x".repeat(36)} (2)"
  expect names.name(:requirement(:insurance)) == "Price\u{200b} (3)"
}

test "so are any earlier bidders' names, and one that's no repeat is kept" (seed: u32) {
  var rng = random.new(seed)
  var was = draw_tender(edit rng)
  plain: List<Text> = ["", "Acme", "Acme (2)", "The yellow firm", "W".repeat(40)]
  chosen = was.bids.map(_ => plain[rng.below(plain.size)])
  for at, edit bid in was.bids { bid.name = disguise(edit rng, chosen[at]) }
  now = read_save(json.encode(was)) else panic("it opens")
  expect Set.of(now.bids.map(it => likeness_key(it.title()))).size == was.bids.size

  titles = chosen.map(it => if it.is_empty() { plain[3] } else { it })
  for at, bid in now.bids {
    expect (bid.name == was.bids[at].name) == not titles[..at].has(titles[at])
    expect bid.name == was.bids[at].name or unicode.grapheme_count(bid.name) <= 40
    was.bids[at].name = bid.name
  }

  expect now == was
}
