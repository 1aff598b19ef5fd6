import ./samples

fn renamed(typed: Str) -> Text {
  var names = samples.names()
  names.set(:quality(:fleet), typed)
  names.criterion(:fleet)
}

test "a name is kept as it was typed, less the spaces at its ends" {
  expect renamed(" GREEN fleet ") == "GREEN fleet"
  expect renamed("\u{a0}NVQ  training\t") == "NVQ  training"
}

test "a name has 1 to 40 characters, however many bytes they take" {
  letter = each("x", "ŵ", "w\u{302}", "👍🏽")
  expect renamed(letter) == letter and renamed(" {letter.repeat(40)} ") == letter.repeat(40)
  for typed in ["", "   ", "\u{a0}"] { expect renamed(typed) fails Refusal.name_length }
  expect renamed(letter.repeat(41)) fails Refusal.name_length
}

test "a name must differ from every other, ignoring case" {
  expect renamed("price") fails Refusal.name_taken("Price")
  expect renamed(" LOCAL JOBS ") fails Refusal.name_taken("Local jobs")
  expect renamed("Liability insurance") fails Refusal.name_taken("Liability insurance")

  var names = samples.names()
  names.set(:quality(:fleet), "Dŵr")
  expect names.set(:requirement(:licence), each("DŴR", "dw\u{302}r")) fails Refusal.name_taken(
    "Dŵr"
  )
}
