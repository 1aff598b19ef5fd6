// How a repeated name is told apart, whether it's a bidder's, a criterion's or a requirement's.
must only panic explicitly

import unicode
import ./likeness { max_name_length }

// The name with the first number from 2 that makes it free, such as "Volt Clean (2)".
pub fn with_free_number(name: Str, is_taken: fn(Str) -> Bool) -> Text {
  var number = 2
  while is_taken(numbered(name, number)) { number += 1 }
  numbered(name, number)
}

// A long name is shortened to make room for its number.
fn numbered(name: Str, number: Int) -> Text {
  suffix = " ({number})"
  "{unicode.trim(unicode.first_graphemes(name, max_name_length - suffix.size))}{suffix}"
}
