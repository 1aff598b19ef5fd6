import json

// The page saved this, with two more bids.
const saved_text = `{"scheme":{"weights":{"percents":[55,20,15,10],`
  + `"locks":[false,false,true,false],"moving":"price","proportions":[40,30,15,15]},`
  + `"method":"lowest_bid","budget":1200000},"bids":[`
  + `{"name":"Penny Sweep","character":"The cheap one","color":"yellow","price":640000,`
  + `"marks":[4,3,3],"requirements_met":[true,true],"is_sitting_out":false},`
  + `{"name":"Dust Devils","character":"The chancer","color":"coral","price":480000,`
  + `"marks":[5,2,4],"requirements_met":[false,true],"is_sitting_out":false}]}`

test "a rehearsal from an earlier visit still loads" {
  loaded = json.decode<Rehearsal>(saved_text)
  names = `"names":` + json.encode(samples.names)
  expect json.encode(loaded)
    == saved_text.replace(`},"bids":`, `,"minimums":[null,null,null]},` + names + `,"bids":`)
  expect loaded.scheme.weights.percent(:price) == 55 and loaded.scheme.weights.is_locked(:fleet)
  expect loaded.outcomes().map(it => it.place) == [some(1), none]
}

test "one that breaks a limit doesn't" {
  (good, bad) = each(
    ("[55,20,", "[56,20,"),
    ("[55,20,", "[80,-5,"),
    ("[40,30,", "[400,30,"),
    ("1200000", "0"),
    ("640000", "0"),
    ("640000", "50000001"),
    ("[4,3,3]", "[11,3,3]"),
    ("[4,3,3]", "[4,3]"),
    ("[false,true]", "[false]"),
  )

  expect json.try_decode<Rehearsal>(saved_text.replace(good, bad)) is none
}
