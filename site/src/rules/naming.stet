// What the buyer calls her criteria and requirements. No score depends on a name.
import json { Json }
import unicode
import ./bid { Quality, Requirement }
import ./likeness { is_blank, likeness_key, max_name_length }
import ./numbering { with_free_number }
import ./refusal { Refusal }
import ./weights { Criterion }

const price_name = "Price"

pub type Name = Text where 1 <= unicode.grapheme_count(it) <= max_name_length

// Something that she can name, which Price isn't.
pub type Item = quality(Quality) | requirement(Requirement)

// This asks less than `set` does, so that every earlier save can be read.
pub type Names { given: Map<Item, Name> } where all_differ(given)
pub Names is Json

fn all_differ(given: Map<Item, Name>) -> Bool {
  given.all((item, name) => {
    not unicode.equals_no_case(name, price_name)
      and given.all((other, taken) => other == item or not unicode.equals_no_case(name, taken))
  })
}

pub fn Names.new(pairs: [(Item, Name)]) -> Names { Names { given: Map.of(pairs, pair => pair) } }

pub fn Names.get(self, item: Item) -> Text? { @given.get(item) }

pub fn Names.cover(self, qualities: [Quality], requirements: [Requirement]) -> Bool {
  qualities.all(it => @given.has(:quality(it)))
    and requirements.all(it => @given.has(:requirement(it)))
}

pub fn Names.name(self, item: Item) -> Text { @get(item) else panic("it's in the tender") }

pub fn Names.criterion(self, criterion: Criterion) -> Text {
  quality = Quality.all.first_where(it => it.criterion == criterion) else return price_name
  @name(:quality(quality))
}

pub fn Names.set(edit self, item: Item, typed: Str) {
  claim if fails { identical(self, old self) } else { @get(item) == unicode.trim(typed) }
  claim every other: Item { other == item or @get(other) == old @get(other) }

  if is_blank(typed) { fail Refusal.name_length }
  name = Name.of(unicode.trim(typed)) else fail Refusal.name_length
  if @lookalike(item, name) is some(taken) { fail Refusal.name_taken(taken) }
  @given[item] = name
}

// Another item's name, or Price's, that a reader would take for this one.
fn Names.lookalike(self, item: Item, name: Str) -> Text? {
  key = likeness_key(name)
  if key == likeness_key(price_name) { return price_name }
  for other, taken in @given {
    if other != item and likeness_key(taken) == key { return taken }
  }

  none
}

// Numbers each name that repeats an earlier one, and calls a blank one "Unnamed".
pub fn Names.tell_apart(edit self) {
  var earlier = Set.of([likeness_key(price_name)])
  for item, given in copy @given {
    if not is_blank(given) and earlier.add(likeness_key(given)) { continue }
    stem: Text = if is_blank(given) { "Unnamed" } else { given }
    name = if @lookalike(item, stem) is none {
      stem
    } else {
      with_free_number(stem, it => @lookalike(item, it) is not none)
    }

    @set(item, name) catch _ { panic("it's visible, short enough and free") }
  }
}

pub fn Names.remove(edit self, item: Item) {
  claim every other: Item {
    @get(other) == if other == item { none } else { old @get(other) }
  }

  @given.retain((other, _) => other != item)
}
