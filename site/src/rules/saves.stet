// Reads a rehearsal that this page, or any earlier one, has saved.
import json
import ./rehearsal { Rehearsal }

// An earlier page accepted names that this one refuses, so those are mended. No figure changes.
pub fn read_save(text: Str) -> Rehearsal? {
  var saved = try json.try_decode<Rehearsal>(text)
  saved.names.tell_apart()
  saved
}
