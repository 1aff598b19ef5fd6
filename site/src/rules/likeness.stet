// When two names count as one. Every kind of name follows this.
import unicode

// That's in characters as she would count them, so an accent never counts as another.
pub const max_name_length = 40

fn is_space(c: Char) -> Bool { c.is_space() or c == '\u{2800}' }  // That's an empty Braille cell.

fn is_visible(c: Char) -> Bool {
  not (is_space(c) or unicode.is_default_ignorable(c) or unicode.category(c) == :control)
}

pub fn is_blank(name: Str) -> Bool {
  for c in name.chars {
    if is_visible(c) { return false }
  }

  true
}

// Two names have the same key if they differ only in case, in invisible characters, in how an
// accent was typed, or in the kind and number of their spaces.
pub fn likeness_key(name: Str) -> Text {
  var seen = ""
  for c in name.chars {
    if is_visible(c) { seen.push_char(unicode.fold_char(c)) } else if is_space(c) { seen.push(' ') }
  }

  // Unicode's key makes the two ways of typing an accent the same.
  unicode.name_key(unicode.words(seen).join(" "))
}
