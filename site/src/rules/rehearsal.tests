import json
import random
import ../helpers/generators { draw_tender }

// The page saved this, with two more bids.
const saved_text = `{"scheme":{"weights":{"percents":[55,20,15,10],`
  + `"locks":[false,false,true,false],"moving":"price","proportions":[40,30,15,15]},`
  + `"method":"lowest_bid","budget":1200000},"bids":[`
  + `{"name":"Penny Sweep","character":"The cheap one","color":"yellow","price":640000,`
  + `"marks":[4,3,3],"requirements_met":[true,true],"is_sitting_out":false},`
  + `{"name":"Dust Devils","character":"The chancer","color":"coral","price":480000,`
  + `"marks":[5,2,4],"requirements_met":[false,true],"is_sitting_out":false}]}`

test "a rehearsal from an earlier visit still loads" {
  loaded = json.decode<Rehearsal>(saved_text)
  var weights = samples.scheme.weights
  weights.toggle_lock(:fleet)
  scheme = Scheme { ..samples.scheme, weights: weights.moved(:price, 55) }
  expect loaded == Rehearsal { scheme, bids: [samples.bids[0], samples.bids[3]] }
  expect json.decode<Rehearsal>(json.encode(loaded)) == loaded
  expect loaded.scheme.weights.percent(:price) == 55 and loaded.scheme.weights.is_locked(:fleet)
  expect loaded.outcomes().map(it => it.place) == [some(1), none]
}

test "one that breaks a limit doesn't" {
  (good, bad) = each(
    ("[55,20,", "[56,20,"),
    ("[55,20,", "[80,-5,"),
    ("[40,30,", "[400,30,"),
    ("1200000", "0"),
    ("640000", "0"),
    ("640000", "50000001"),
    ("[4,3,3]", "[11,3,3]"),
    ("[4,3,3]", "[4,3]"),
    ("[false,true]", "[false]"),
  )

  expect json.try_decode<Rehearsal>(saved_text.replace(good, bad)) is none
}

test "any tender reads back as it was saved" (seed: u32) {
  var rng = random.new(seed)
  drawn = draw_tender(edit rng)
  expect json.decode<Rehearsal>(json.encode(drawn)) == drawn
}

test "a saved tender that she couldn't have set up doesn't load" {
  (good, bad): (Text, Text) = each(
    (`"fleet","jobs"]`, `"fleet"]`),
    (`"fleet","jobs"]`, `"fleet","jobs","jobs"]`),
    (`"fleet","jobs"]`, `"fleet","jobs","own_1"]`),
    (`"licence"]`, `"licence","licence"]`),
    (`"licence"]`, `"licence","own_1"]`),
    ("[null,", "[0,"),
    ("[null,", "[11,"),
    ("Green fleet", ""),
    ("Green fleet", "PRICE"),
    ("Green fleet", "local jobs"),
  )

  expect json.try_decode<Rehearsal>(json.encode(samples.opening()).replace(good, bad)) is none
}
