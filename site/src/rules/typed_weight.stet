// A weight, or a list of them, as a person types it.
import unicode
import ./weights { Percent }

// Reads a whole number, with or without a percent sign. One that's out of range goes as far as it
// can, however long it is.
pub fn read_weight(typed: Str) -> Percent? {
  text = unicode.trim(typed)
  digits = in_ascii(unicode.trim(text.strip_suffix("%") else text))
  number = try without_commas(without_zero_decimals(digits))
  amount = number.parse_int() catch problem {
    if problem == :malformed { return none }
    if number.starts_with("-") { 0 } else { 100 }
  }

  amount.clamp(0, 100)
}

const cell_breaks = ascii_set(",/\t\r\n")

// Spaces separate entries too, except between one and its percent sign.
pub fn list_entries(typed: Str) -> List<Text> {
  var entries = List<Text>()
  for cell in typed.split_in(cell_breaks) {
    for at, word in unicode.words(cell) {
      if word == "%" and at > 0 { entries[entries.size - 1] += " %" } else { entries.push(word) }
    }
  }

  entries
}

// A list is used exactly as given, so here a number that's out of range is refused.
pub fn read_entry(entry: Str) -> Percent? {
  number = unicode.trim(entry.trim_suffix("%"))
  Percent.of(try without_zero_decimals(in_ascii(number)).to_int())
}

// A keyboard may have its own digits and minus sign.
fn in_ascii(number: Str) -> Text {
  var plain = ""
  for c in number.chars {
    if unicode.digit_value(c) is some(digit) { plain += "{digit}" } else { plain.push_char(c) }
  }

  plain.replace("−", "-")
}

// A spreadsheet writes 50 as "50.00". Any other decimals stay, so that the number is refused.
fn without_zero_decimals(number: Str) -> Text {
  (whole, some(decimals)) = number.cut('.') else return number
  if not decimals.is_empty() and decimals.bytes.all(it => it == '0') { whole } else { number }
}

// Commas may only mark thousands, so that "37,5" isn't taken for 375.
fn without_commas(number: Str) -> Text? {
  groups = number.split(',').list()
  if groups.size > 1 and groups[0].to_int() is none | some(0) { return none }
  if groups[1..].all(it => it.size == 3) { groups.join("") } else { none }
}
