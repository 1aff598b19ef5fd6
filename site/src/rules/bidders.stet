// No two bidders go by the same name.
import unicode
import ./bid { Bid }
import ./likeness { is_blank, likeness_key, max_name_length }
import ./numbering { with_free_number }
import ./refusal { Refusal }
import ./rehearsal { Rehearsal, max_bids }

fn are_namesakes(a: Bid, b: Bid) -> Bool { likeness_key(a.title()) == likeness_key(b.title()) }

fn has_namesake(others: [Bid], bid: Bid) -> Bool { others.any(it => are_namesakes(it, bid)) }

pub spec fn are_told_apart(bids: [Bid]) -> Bool {
  every later in 0..bids.size {
    every earlier in 0..later { not are_namesakes(bids[earlier], bids[later]) }
  }
}

spec fn differ_only_in_names(was: [Bid], now: [Bid]) -> Bool {
  now.size == was.size
    and every at in 0..was.size { now[at] == Bid { ..was[at], name: now[at].name } }
}

// The bid as it is, unless another has its name. Then it has the first number that's free.
fn apart_from(others: [Bid], bid: Bid) -> Bid {
  claim every other in others { not are_namesakes(other, result) }
  claim result == Bid { ..bid, name: result.name }
  claim result == bid or any other in others { are_namesakes(other, bid) }

  if not has_namesake(others, bid) { return bid }
  name = with_free_number(bid.title(), it => has_namesake(others, Bid { ..bid, name: it }))
  Bid { ..bid, name }
}

pub fn add(edit draft: Rehearsal, bid: Bid) {
  require draft.bids.size < max_bids
  claim draft.scheme == old draft.scheme
  claim if are_told_apart(old draft.bids) { are_told_apart(draft.bids) }

  draft.bids.push(apart_from(draft.bids, bid))
}

// A name that she types is used as it is, or refused. A blank one gives way to the others.
pub fn rename(edit bids: [Bid], at: Int, typed: Str) {
  require 0 <= at < bids.size
  claim if fails { identical(bids, old bids) }
  claim if succeeds and not is_blank(typed) { bids[at].name == unicode.trim(typed) }
  claim differ_only_in_names(old bids, bids)
  claim every other in 0..bids.size { other == at or bids[other] == old bids[other] }
  claim if are_told_apart(old bids) { are_told_apart(bids) }

  others = bids[..at] + bids[at + 1..]
  if is_blank(typed) {
    bids[at] = apart_from(others, Bid { ..bids[at], name: "" })
    return
  }

  renamed = Bid { ..bids[at], name: unicode.trim(typed) }
  if unicode.grapheme_count(renamed.name) > max_name_length { fail Refusal.bidder_name_length }
  if others.first_where(it => are_namesakes(it, renamed)) is some(holder) {
    fail Refusal.name_taken(holder.title())
  }

  bids[at] = renamed
}

// Numbers each bid whose name repeats an earlier one.
pub fn tell_apart(edit bids: [Bid]) {
  claim are_told_apart(bids) and differ_only_in_names(old bids, bids)
  claim if are_told_apart(old bids) { bids == old bids }

  for at in 0..bids.size {
    if has_namesake(bids[..at], bids[at]) { bids[at] = apart_from(bids, bids[at]) }
  }
}
