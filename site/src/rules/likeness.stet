// When two names count as one, and how a repeat is told apart. Every kind of name follows this.
import unicode

// That's in characters as she would count them, so an accent never counts as another.
pub const max_name_length = 40

fn is_space(c: Char) -> Bool { c.is_space() or c == '\u{2800}' }  // That's an empty Braille cell.

fn is_visible(c: Char) -> Bool {
  not (is_space(c) or unicode.is_default_ignorable(c) or unicode.category(c) == :control)
}

pub fn is_blank(name: Str) -> Bool {
  for c in name.chars {
    if is_visible(c) { return false }
  }

  true
}

// Two names have the same key if they differ only in case, in invisible characters, in how an
// accent was typed, or in the kind and number of their spaces.
pub fn likeness_key(name: Str) -> Text {
  var seen = ""
  for c in name.chars {
    if is_visible(c) { seen.push_char(unicode.fold_char(c)) } else if is_space(c) { seen.push(' ') }
  }

  unicode.name_key(unicode.words(seen).join(" "))
}

// Such as "Volt Clean (2)". A long name is shortened to make room for its number.
pub fn numbered(name: Str, number: Int) -> Text {
  suffix = " ({number})"
  "{unicode.trim(unicode.first_graphemes(name, max_name_length - suffix.size))}{suffix}"
}
