test "a whole number goes as far as it can, with or without a percent sign" (number: Int) {
  for digits in ["{number}", number.with_commas(), number.zero_pad(30)] {
    for typed in ["{digits}", "{digits}%", " {digits} ", "  {digits}\u{a0}% "] {
      expect read_weight(typed) == number.clamp(0, 100)
    }
  }
}

test read_weight {
  "+60"                   => 60
  "６０"                  => 60
  "−5"                    => 0
  "99999999999999999999%" => 100
  "-99999999999999999999" => 0
}

test "anything else is refused, and not rounded or guessed at" {
  expect read_weight(each("", " ", "%", "-", "abc", "%60", "60%%", "6 0", "1e1")) is none
}

test "so is a fraction, however it's written" {
  expect read_weight(each("37.5", "60.01", "37,5", "0,050", ",050", "{"9".repeat(30)}.5")) is none
}

test list_entries {
  ""                    => []
  " ,/\t\r\n"           => []
  " 50% 30 % 5% 15%, "  => ["50%", "30 %", "5%", "15%"]
  "60\u{a0}%\r\n40\r\n" => ["60 %", "40"]
  "7,5\t\t7.5 %"        => ["7", "5", "7.5 %"]
  "60;40 60%40"         => ["60;40", "60%40"]
  "% 60 %40"            => ["%", "60", "%40"]
  "60, % 40\n%"         => ["60", "%", "40", "%"]
}

test "an entry is read exactly, and only from 0 to 100" {
  for number in -20..=120 {
    for entry in ["{number}", "{number}%", "{number} %", number.zero_pad(30)] {
      expect read_entry(entry) == Percent.of(number)
    }
  }

  expect read_entry("+60") == 60 and read_entry("６０") == 60
}

test "any other entry is refused" {
  expect read_entry(
    each(
      "%",
      "-",
      "fifty",
      "7.5",
      "60.01",
      "%60",
      "60%%",
      "60 % %",
      "60%40",
      "1e1",
      "−5",
      "9".repeat(30),
    )
  ) is none
}

type Number = Int where -20 <= it <= 120
type Digit = Int where 0 <= it <= 9
type Decimals = List<Digit> where it.size <= 30

test "a number with a point is read just if it's whole, as it would be without one" (
  number: Number,
  decimals: Decimals,
  sign: Sign,
) {
  zeros = "0".repeat(decimals.size)
  for digits in [decimals.map(it => "{it}").join(""), zeros, "{zeros}1"] {
    typed = "{number}.{digits}{sign.text}"
    is_whole = digits.size > 0 and digits == "0".repeat(digits.size)
    expect read_weight(typed) == if is_whole { some(number.clamp(0, 100)) } else { none }
    expect read_entry(typed) == if is_whole { Percent.of(number) } else { none }
  }
}

test "the point needs a whole number before it, and only zeros after it" {
  typed = each(".0", "-.0", "60 .0", "60. 0", "60.0.0", "60..0", "60.0,000", "60.-0", "37,5.0")
  expect read_weight(typed) is none and read_entry(typed) is none
  expect read_weight("６０.０") == 60
    and read_entry("６０.０") == 60
    and read_weight("1,000.0") == 100
}

table Gap      | text: Str {
  comma        | ","
  slash        | "/"
  space        | " "
  tab          | "\t"
  line         | "\n"
  windows_line | "\r\n"
  hard_space   | "\u{a0}"
}

table Sign | text: Str {
  bare     | ""
  close    | "%"
  spaced   | " %"
  far      | "  %"
}

test "a list reads back, however its entries are separated" (
  lead: List<Gap>,
  items: List<(Percent, Sign, Gap, List<Gap>)>,
) {
  var typed = lead.map(it => it.text).join("")
  for (percent, sign, gap, more) in items {
    typed += "{percent}{sign.text}{gap.text}{more.map(it => it.text).join("")}"
  }

  expect list_entries(typed).map(it => read_entry(it)) == items.map(it => some(it.0))
}
