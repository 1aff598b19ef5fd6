// A weight, as a person types it.
import unicode
import ./weights { Percent }

// Reads a whole number, with or without a percent sign. One that's out of range goes as far as it
// can, however long it is.
pub fn read_weight(typed: Str) -> Percent? {
  text = unicode.trim(typed)
  number = try without_commas(in_ascii(unicode.trim(text.strip_suffix("%") else text)))
  amount = number.parse_int() catch problem {
    if problem == :malformed { return none }
    if number.starts_with("-") { 0 } else { 100 }
  }

  amount.clamp(0, 100)
}

// A keyboard may have its own digits and minus sign.
fn in_ascii(number: Str) -> Text {
  var plain = ""
  for c in number.chars {
    if unicode.digit_value(c) is some(digit) { plain += "{digit}" } else { plain.push_char(c) }
  }

  plain.replace("−", "-")
}

// Commas may only mark thousands, so that "37,5" isn't taken for 375.
fn without_commas(number: Str) -> Text? {
  groups = number.split(',').list()
  if groups.size > 1 and groups[0].to_int() is none | some(0) { return none }
  if groups[1..].all(it => it.size == 3) { groups.join("") } else { none }
}
