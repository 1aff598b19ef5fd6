test "a price can be typed in the usual ways" {
  typed = each("860000", "860,000", "£860,000", " £ 860 000 ", "86,0000")
  expect read_price(typed) == 860_000
}

test "anything else is refused, and not rounded or guessed at" {
  typed = each("", "£", "0", "-5", "12.50", "860k", "$860", "50,000,001", "99999999999999999999")
  expect read_price(typed) is none
}

expect pounds(1_232_698) == "£1,232,698"
