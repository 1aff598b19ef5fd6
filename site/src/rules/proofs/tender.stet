part of tender

// The two contests agree on all that the ranking looks at.
spec fn are_judged_alike(ours: Scheme, bids: [Bid], theirs: Scheme, twins: [Bid]) -> Bool {
  ours.weights.percent(:price) == theirs.weights.percent(:price)
    and ours.method == theirs.method
    and ours.budget == theirs.budget
    and bids.size == twins.size
    and every at in 0..bids.size { are_twins(ours, bids[at], theirs, twins[at]) }
}

spec fn are_twins(ours: Scheme, bid: Bid, theirs: Scheme, twin: Bid) -> Bool {
  bid.price == twin.price
    and bid.is_sitting_out == twin.is_sitting_out
    and rulebook.is_compliant(ours, bid) == rulebook.is_compliant(theirs, twin)
    and ours.quality_tenths(bid) == theirs.quality_tenths(twin)
}

proof fn twins_are_placed_alike(ours: Scheme, bids: [Bid], theirs: Scheme, twins: [Bid], at: Int) {
  require are_judged_alike(ours, bids, theirs, twins) and 0 <= at < bids.size
  claim ours.score_among(bids, bids[at]) == theirs.score_among(twins, twins[at])
  claim place(ours, bids, at) == place(theirs, twins, at)

  prove every other in 0..bids.size { ours.admits(bids[other]) == theirs.admits(twins[other]) }

  lowest = ours.lowest_price(bids)
  prove theirs.lowest_price(twins) == lowest
  prove every other in 0..bids.size {
    standing(ours, bids[other], other, lowest) == standing(theirs, twins[other], other, lowest)
  }

  prove every other in 0..bids.size {
    outranks(ours, bids, other, at) == outranks(theirs, twins, other, at)
  }
}

proof fn twins_win_alike(
  ours: Scheme,
  bids: [Bid],
  theirs: Scheme,
  twins: [Bid],
  at: Int,
  price: Price,
) {
  require are_judged_alike(ours, bids, theirs, twins) and 0 <= at < bids.size
  claim wins_at(ours, bids, at, price) == wins_at(theirs, twins, at, price)

  (bid, twin) = (Bid { ..bids[at], price }, Bid { ..twins[at], price })
  twins_are_placed_alike(ours, bids.with_item_at(at, bid), theirs, twins.with_item_at(at, twin), at)
}

proof fn twins_have_the_same_figures(was: Rehearsal, now: Rehearsal) {
  require are_judged_alike(was.scheme, was.bids, now.scheme, now.bids)
  claim has_same_figures(was, now)

  prove every at in 0..was.bids.size {
    now.scheme.score_among(now.bids, now.bids[at]) == was.scheme.score_among(was.bids, was.bids[at])
      and place(now.scheme, now.bids, at) == place(was.scheme, was.bids, at)
      and winning_price(now.scheme, now.bids, at) == winning_price(was.scheme, was.bids, at)
  } by {
    twins_are_placed_alike(was.scheme, was.bids, now.scheme, now.bids, at)
    prove every price: Price {
      wins_at(was.scheme, was.bids, at, price) == wins_at(now.scheme, now.bids, at, price)
    } by {
      twins_win_alike(was.scheme, was.bids, now.scheme, now.bids, at, price)
    }
  }
}

proof fn a_new_quality_changes_no_figure(added: Quality, was: Rehearsal, now: Rehearsal) {
  require adds_quality(added, was, now)
  claim has_same_figures(was, now)

  listed = was.scheme.weights.qualities
  prove every at in 0..was.bids.size {
    are_twins(was.scheme, was.bids[at], now.scheme, now.bids[at])
  } by {
    (bid, twin) = (was.bids[at], now.bids[at])
    prove every it in listed { twin.mark(it) == bid.mark(it) }
    sum_same(
      listed,
      it => rulebook.tenths_for(was.scheme, bid, it),
      it => rulebook.tenths_for(now.scheme, twin, it),
    )
    sum_join(listed, [added], it => rulebook.tenths_for(now.scheme, twin, it))
    prove rulebook.is_compliant(was.scheme, bid) == rulebook.is_compliant(now.scheme, twin)
  }

  twins_have_the_same_figures(was, now)
}

proof fn a_new_requirement_changes_no_figure(added: Requirement, was: Rehearsal, now: Rehearsal) {
  require adds_requirement(added, was, now) and not was.scheme.requirements.has(added)
  claim has_same_figures(was, now)

  prove every at in 0..was.bids.size {
    are_twins(was.scheme, was.bids[at], now.scheme, now.bids[at])
  }

  twins_have_the_same_figures(was, now)
}
