// Whatever any version of the page has saved opens with the same figures. Each text here is one
// that it really wrote, so leave those as they are.
import random
import test_tabs { css, open_tab }
import unicode
import ../../helpers/generators { draw_tender }
import ../../helpers/reading {
  bidders, criteria, locked, open_saved, percents, places, scores, weights_in_use,
}
import ../bid { Quality, Requirement }
import ../likeness { is_blank, likeness_key }
import ../naming { Item, Names, disguise }
import ../samples
import ../scoring { Scheme }

// The page saved this before she could set up her own tender.
const version_1_locked =
  `{"scheme":{"weights":{"percents":[45,27,14,14],"locks":[true,false,false,false],`
    + `"proportions":[40,30,15,15]},"method":"lowest_bid","budget":1200000},"bids":[`
    + `{"name":"Penny Sweep","character":"The cheap one","color":"yellow","price":640000,`
    + `"marks":[4,3,3],"requirements_met":[true,true],"is_sitting_out":false},`
    + `{"name":"Gleam & Co","character":"The polished one","color":"violet","price":1150000,`
    + `"marks":[10,9,6],"requirements_met":[true,true],"is_sitting_out":false},`
    + `{"name":"Brook & Sons","character":"The solid local firm","color":"green","price":860000,`
    + `"marks":[7,6,9],"requirements_met":[true,true],"is_sitting_out":false},`
    + `{"name":"Dust Devils","character":"The chancer","color":"coral","price":480000,`
    + `"marks":[5,2,4],"requirements_met":[false,true],"is_sitting_out":false}]}`

test "a rehearsal that the earlier page saved opens with the same figures and locks"
    with test_tabs {
  tab = open_saved(version_1_locked)
  expect percents(tab) == ["45", "27", "14", "14"] and tab.is_disabled("Price weight")
  expect tab.count(css(".alert")) == 0
  expect places(tab) == ["3rd", "2nd", "Winner", "Ruled out"]
  expect scores(tab) == ["64.2", "73.0", "73.4", "–"]
}

// It saved this too, in the same format, with two more bids.
const version_1_mid_move = `{"scheme":{"weights":{"percents":[55,20,15,10],`
  + `"locks":[false,false,true,false],"moving":"price","proportions":[40,30,15,15]},`
  + `"method":"lowest_bid","budget":1200000},"bids":[`
  + `{"name":"Penny Sweep","character":"The cheap one","color":"yellow","price":640000,`
  + `"marks":[4,3,3],"requirements_met":[true,true],"is_sitting_out":false},`
  + `{"name":"Dust Devils","character":"The chancer","color":"coral","price":480000,`
  + `"marks":[5,2,4],"requirements_met":[false,true],"is_sitting_out":false}]}`

test "a rehearsal from an earlier visit still loads" {
  loaded = json.decode<Rehearsal>(version_1_mid_move)
  var weights = samples.scheme.weights
  weights.toggle_lock(:fleet)
  scheme = Scheme { ..samples.scheme, weights: weights.moved(:price, 55) }
  expect loaded == Rehearsal { scheme, bids: [samples.bids[0], samples.bids[3]] }
  expect json.decode<Rehearsal>(json.encode(loaded)) == loaded
  expect loaded.scheme.weights.percent(:price) == 55 and loaded.scheme.weights.is_locked(:fleet)
  expect loaded.outcomes().map(it => it.place) == [some(1), none]
}

test "one that breaks a limit doesn't" {
  (good, bad) = each(
    ("[55,20,", "[56,20,"),
    ("[55,20,", "[80,-5,"),
    ("[40,30,", "[400,30,"),
    ("1200000", "0"),
    ("640000", "0"),
    ("640000", "50000001"),
    ("[4,3,3]", "[11,3,3]"),
    ("[4,3,3]", "[4,3]"),
    ("[false,true]", "[false]"),
  )

  expect json.try_decode<Rehearsal>(version_1_mid_move.replace(good, bad)) is none
}

// The page saved this, with Price locked at 45%, before it refused names that only look alike.
const version_2_locked =
  `{"scheme":{"weights":{"stet_version":2,"qualities":["cleaning","fleet","jobs"],`
    + `"percents":[45,27,14,14,0,0,0,0,0,0],`
    + `"locks":[true,false,false,false,false,false,false,false,false,false],`
    + `"proportions":[40,30,15,15,0,0,0,0,0,0]},"method":"lowest_bid","budget":1200000,`
    + `"minimums":[null,null,null,null,null,null,null,null,null],"requirements":["insurance",`
    + `"licence"]},`
    + `"names":{"given":[[{"quality":"cleaning"},"Cleaning plan"],[{"quality":"fleet"},`
    + `"Green fleet"],[{"quality":"jobs"},"Local jobs"],[{"requirement":"insurance"},`
    + `"Liability insurance"],[{"requirement":"licence"},"Waste carrier licence"]]},`
    + `"bids":[{"stet_version":2,"name":"Penny Sweep","character":"The cheap one","color":"yellow",`
    + `"price":640000,"marks":[4,3,3,5,5,5,5,5,5],`
    + `"requirements_met":[true,true,true,true,true,true,true,true],"is_sitting_out":false},`
    + `{"stet_version":2,"name":"Gleam & Co","character":"The polished one","color":"violet",`
    + `"price":1150000,"marks":[10,9,6,5,5,5,5,5,5],`
    + `"requirements_met":[true,true,true,true,true,true,true,true],"is_sitting_out":false},`
    + `{"stet_version":2,"name":"Brook & Sons","character":"The solid local firm","color":"green",`
    + `"price":860000,"marks":[7,6,9,5,5,5,5,5,5],`
    + `"requirements_met":[true,true,true,true,true,true,true,true],"is_sitting_out":false},`
    + `{"stet_version":2,"name":"Dust Devils","character":"The chancer","color":"coral",`
    + `"price":480000,"marks":[5,2,4,5,5,5,5,5,5],`
    + `"requirements_met":[false,true,true,true,true,true,true,true],"is_sitting_out":false}]}`

test "a save with blank or look-alike names opens with the same figures, and they're told apart"
    with test_tabs {
  tab = open_saved(
    version_2_locked.replace("Local jobs", "Green  fleet").replace("Cleaning plan", "\u{200b}")
  )

  expect criteria(tab) == ["Price", "Unnamed", "Green fleet", "Green fleet (2)"]
  expect weights_in_use(tab) == ["45", "27", "14", "14"] and locked(tab) == ["Price"]
  expect scores(tab) == ["64.2", "73.0", "73.4", "–"] and tab.is_disabled("Undo")
}

test "a save that repeats a bidder's name opens with the same figures, here or from another tab"
    with test_tabs {
  saved =
    version_2_locked.replace("Brook & Sons", "Gleam & Co").replace("Local jobs", "Green  fleet")
  tab = if each(true, false) { open_saved(saved) } else { open_tab("/") }
  tab.store(:local, "rehearsal", saved)
  expect bidders(tab) == ["Penny Sweep", "Gleam & Co", "Gleam & Co (2)", "Dust Devils"]
  expect weights_in_use(tab) == ["45", "27", "14", "14"] and locked(tab) == ["Price"]
  expect scores(tab) == ["64.2", "73.0", "73.4", "–"] and tab.is_disabled("Undo")
}

const items: List<Item> =
  Quality.all.map(it => Item.quality(it)) + Requirement.all.map(it => Item.requirement(it))

test "a save with names that can be told apart opens just as it was" (seed: u32) {
  var rng = random.new(seed)
  drawn = draw_tender(edit rng)
  expect read_save(json.encode(drawn)) == drawn
}

test "any earlier names are mended, and nothing else changes" (seed: u32) {
  var rng = random.new(seed)
  var typed = List<Text>()
  while typed.size < items.size {
    plain = ["", "Price", "Vans", "Vans (2)", "Unnamed", "Green fleet"][rng.below(6)]
    name = unicode.trim(disguise(edit rng, plain))

    // This is all that the earlier page asked.
    is_taken = (typed + ["Price"]).any(it => unicode.equals_no_case(it, name))
    if not name.is_empty() and not is_taken { typed.push(name) }
  }

  names = Names(List.filled_by(items.size, at => (items[at], typed[at])))
  was = Rehearsal { ..draw_tender(edit rng), names }
  now = read_save(json.encode(was)) else panic("it opens")
  expect now == Rehearsal { ..was, names: now.names }
  shown = items.map(it => now.names.name(it)) + ["Price"]
  expect Set.of(shown.map(it => likeness_key(it))).size == shown.size
  expect not shown.any(it => is_blank(it))
}

test "the first of two keeps its name, and a long one makes room for its number" {
  stem = "{"x".repeat(36)} y"
  saved = version_2_locked
    .replace("Cleaning plan", stem)
    .replace("Green fleet", stem.replace(" ", "  "))
    .replace("Local jobs", "Price\u{200b} (2)")
    .replace("Liability insurance", "Price\u{200b}")
  names = (read_save(saved) else panic("it opens")).names
  expect names.criterion(:cleaning) == stem and names.criterion(:fleet) == "{"x".repeat(36)} (2)"
  expect names.name(:requirement(:insurance)) == "Price\u{200b} (3)"
}

test "so are any earlier bidders' names, and one that's no repeat is kept" (seed: u32) {
  var rng = random.new(seed)
  var was = draw_tender(edit rng)
  plain: List<Text> = ["", "Acme", "Acme (2)", "The yellow firm", "W".repeat(40)]
  chosen = was.bids.map(_ => plain[rng.below(plain.size)])
  for at, edit bid in was.bids { bid.name = disguise(edit rng, chosen[at]) }
  now = read_save(json.encode(was)) else panic("it opens")
  expect Set.of(now.bids.map(it => likeness_key(it.title()))).size == was.bids.size

  titles = chosen.map(it => if it.is_empty() { plain[3] } else { it })
  for at, bid in now.bids {
    expect (bid.name == was.bids[at].name) == not titles[..at].has(titles[at])
    expect bid.name == was.bids[at].name or unicode.grapheme_count(bid.name) <= 40
    was.bids[at].name = bid.name
  }

  expect now == was
}

test "any tender reads back as it was saved" (seed: u32) {
  var rng = random.new(seed)
  drawn = draw_tender(edit rng)
  expect json.decode<Rehearsal>(json.encode(drawn)) == drawn
}

test "a saved tender that she couldn't have set up doesn't load" {
  (good, bad): (Text, Text) = each(
    (`"fleet","jobs"]`, `"fleet"]`),
    (`"fleet","jobs"]`, `"fleet","jobs","jobs"]`),
    (`"fleet","jobs"]`, `"fleet","jobs","own_1"]`),
    (`"licence"]`, `"licence","licence"]`),
    (`"licence"]`, `"licence","own_1"]`),
    ("[null,", "[0,"),
    ("[null,", "[11,"),
    ("Green fleet", ""),
    ("Green fleet", "PRICE"),
    ("Green fleet", "local jobs"),
  )

  expect json.try_decode<Rehearsal>(json.encode(samples.opening()).replace(good, bad)) is none
}

test "saved weights that don't add up are never shown" with test_tabs {
  tab = open_tab("/")
  tab.type("Price weight", "60")
  text = tab.stored(:local, "rehearsal") else panic("it was saved")
  tab.store(:local, "rehearsal", text.replace("[60,20,", "[61,20,"))
  tab.reload()
  expect percents(tab) == ["40", "30", "15", "15"]
}
