// What the buyer calls her criteria and requirements. No score depends on a name.
import json { Json }
import unicode
import ./bid { Quality, Requirement }
import ./refusal { Refusal }
import ./weights { Criterion }

pub const max_name_length = 40
const price_name = "Price"

// Its length is in characters as she would count them, so an accent never counts as another.
pub type Name = Text where 1 <= unicode.grapheme_count(it) <= max_name_length

// Something that she can name, which Price isn't.
pub type Item = quality(Quality) | requirement(Requirement)

pub type Names { given: Map<Item, Name> } where all_differ(given)
pub Names is Json

fn all_differ(given: Map<Item, Name>) -> Bool {
  given.all((item, name) => {
    not unicode.equals_no_case(name, price_name)
      and given.all((other, taken) => other == item or not unicode.equals_no_case(name, taken))
  })
}

// Typing an accent another way doesn't make a different name either.
fn are_alike(a: Str, b: Str) -> Bool {
  unicode.equals_no_case(a, b) or unicode.name_key(a) == unicode.name_key(b)
}

pub fn Names.new(pairs: [(Item, Name)]) -> Names { Names { given: Map.of(pairs, pair => pair) } }

pub fn Names.get(self, item: Item) -> Text? { @given.get(item) }

pub fn Names.cover(self, qualities: [Quality], requirements: [Requirement]) -> Bool {
  qualities.all(it => @given.has(:quality(it)))
    and requirements.all(it => @given.has(:requirement(it)))
}

pub fn Names.name(self, item: Item) -> Text { @get(item) else panic("it's in the tender") }

pub fn Names.criterion(self, criterion: Criterion) -> Text {
  quality = Quality.all.first_where(it => it.criterion == criterion) else return price_name
  @name(:quality(quality))
}

pub fn Names.set(edit self, item: Item, typed: Str) {
  claim if fails { identical(self, old self) } else { @get(item) == unicode.trim(typed) }
  claim every other: Item { other == item or @get(other) == old @get(other) }

  name = Name.of(unicode.trim(typed)) else fail Refusal.name_length
  if are_alike(name, price_name) { fail Refusal.name_taken(price_name) }
  for other, taken in @given {
    if other != item and are_alike(name, taken) { fail Refusal.name_taken(taken) }
  }

  @given[item] = name
}

pub fn Names.remove(edit self, item: Item) {
  claim every other: Item {
    @get(other) == if other == item { none } else { old @get(other) }
  }

  @given.retain((other, _) => other != item)
}
