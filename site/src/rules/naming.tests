import random { Rng }
import ./samples

fn renamed(typed: Str) -> Text {
  var names = samples.names()
  names.set(:quality(:fleet), typed)
  names.criterion(:fleet)
}

test "a name is kept as it was typed, less the spaces at its ends" {
  expect renamed(" GREEN fleet ") == "GREEN fleet"
  expect renamed("\u{a0}NVQ  training\t") == "NVQ  training"
}

test "a name has 1 to 40 characters, however many bytes they take" {
  letter = each("x", "ŵ", "w\u{302}", "👍🏽")
  expect renamed(letter) == letter and renamed(" {letter.repeat(40)} ") == letter.repeat(40)
  for typed in ["", "   ", "\u{a0}"] { expect renamed(typed) fails Refusal.name_length }
  expect renamed(letter.repeat(41)) fails Refusal.name_length
}

test "a name must differ from every other, ignoring case" {
  expect renamed("price") fails Refusal.name_taken("Price")
  expect renamed(" LOCAL JOBS ") fails Refusal.name_taken("Local jobs")
  expect renamed("Liability insurance") fails Refusal.name_taken("Liability insurance")

  var names = samples.names()
  names.set(:quality(:fleet), "Dŵr")
  expect names.set(:requirement(:licence), each("DŴR", "dw\u{302}r")) fails Refusal.name_taken(
    "Dŵr"
  )
}

const spaces: List<Text> = [" ", "\t", "\u{a0}", "\u{2003}", "\u{202f}", "\u{2800}", "\u{3000}"]

const invisibles: List<Text> = [
  "\u{1}",
  "\u{ad}",
  "\u{200b}",
  "\u{200d}",
  "\u{200e}",
  "\u{2060}",
  "\u{3164}",
  "\u{fe0f}",
  "\u{feff}",
  "\u{e0041}",
]

fn draw_run(edit rng: Rng, choices: [Text]) -> Text {
  List.filled_by(rng.below(3), _ => choices[rng.below(choices.size)]).join("")
}

// Another way to type a plain name, which a reader would take for the same.
pub fn disguise(edit rng: Rng, plain: Str) -> Text {
  var typed = draw_run(edit rng, spaces + invisibles)
  for c in plain.chars {
    if c == ' ' {
      typed += spaces[rng.below(spaces.size)] + draw_run(edit rng, spaces + invisibles)
    } else {
      typed.push_char(if rng.chance(0.5) { unicode.upper_char(c) } else { c })
      if rng.chance(0.2) { typed += invisibles[rng.below(invisibles.size)] }
    }
  }

  typed + draw_run(edit rng, spaces + invisibles)
}

test "a name is refused just if a reader would take it for another, or see nothing" (seed: u32) {
  var rng = random.new(seed)
  for taken in ["Price", "Local jobs"] {
    expect renamed(disguise(edit rng, taken)) fails Refusal.name_taken(taken)
  }

  for blank in ["", " "] {
    expect renamed(disguise(edit rng, blank)) fails Refusal.name_length
  }

  for free in ["Localjobs", "Local job s", "Pri ce", "Green fleet"] {
    typed = disguise(edit rng, free)
    expect renamed(typed) == unicode.trim(typed)
  }
}
