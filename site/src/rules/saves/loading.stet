// Reads a rehearsal that this page, or any earlier one, has saved. Decoding brings an earlier
// version of a bid or of the weights up to date, by the upgrades that are beside this file.
import json
import ../bidders
import ../rehearsal { Rehearsal }

// An earlier page accepted names that this one refuses, so those are mended. No figure changes.
pub fn read_save(text: Str) -> Rehearsal? {
  claim if result is some(opened) { bidders.are_told_apart(opened.bids) }

  var saved = try json.try_decode<Rehearsal>(text)
  saved.names.tell_apart()
  bidders.tell_apart(edit saved.bids)
  saved
}
