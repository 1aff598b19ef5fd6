test "a whole number goes as far as it can, with or without a percent sign" (number: Int) {
  for digits in ["{number}", number.with_commas(), number.zero_pad(30)] {
    for typed in ["{digits}", "{digits}%", " {digits} ", "  {digits}\u{a0}% "] {
      expect read_weight(typed) == number.clamp(0, 100)
    }
  }
}

test read_weight {
  "+60"                   => 60
  "６０"                  => 60
  "−5"                    => 0
  "99999999999999999999%" => 100
  "-99999999999999999999" => 0
}

test "anything else is refused, and not rounded or guessed at" {
  expect read_weight(each("", " ", "%", "-", "abc", "%60", "60%%", "6 0", "1e1")) is none
}

test "so is a fraction, however it's written" {
  expect read_weight(each("37.5", "60.0", "37,5", "0,050", ",050", "{"9".repeat(30)}.5")) is none
}
