// No two bidders go by the same name.
import ./bid { Bid }
import ./likeness { likeness_key }

fn name_key(bid: Bid) -> Text { likeness_key(bid.title()) }

pub spec fn are_told_apart(bids: [Bid]) -> Bool {
  every later in 0..bids.size {
    every earlier in 0..later { name_key(bids[earlier]) != name_key(bids[later]) }
  }
}
