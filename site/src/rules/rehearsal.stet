// A scheme with its bids, and how each of them fares.
import json { Json }
import ./bid { Bid, Price, Quality, Requirement }
import ./naming { Names }
import ./ranking { Standing, position_before_removal }
import ./rulebook
import ./samples
import ./scoring { Exclusion, Scheme, Score }
import ./weights { Criterion }
import ./winning_price { a_failed_bid_changes_no_winning_price, winning_price, wins_at }

part proofs/rehearsal

// There's a color for each of them.
pub const max_bids = 8

pub data Rehearsal {
  scheme: Scheme,
  names: Names = samples.names(),
  bids: List<Bid> where it.size <= max_bids,
} where names.cover(scheme.weights.qualities, scheme.requirements)

pub Rehearsal is Json { is_saved = true }

pub fn Rehearsal.looks_like(self, other: Rehearsal) -> Bool {
  spec ours = @scheme
  spec theirs = other.scheme
  spec has_same_weights = every criterion: Criterion {
    ours.weights.percent(criterion) == theirs.weights.percent(criterion)
      and ours.weights.is_locked(criterion) == theirs.weights.is_locked(criterion)
  }

  spec has_same_rules = ours.method == theirs.method
    and ours.budget == theirs.budget
    and ours.minimums == theirs.minimums
    and ours.weights.qualities == theirs.weights.qualities
    and ours.requirements == theirs.requirements
  claim result
    == (has_same_weights and has_same_rules and @names == other.names and @bids == other.bids)

  @at_rest() == other.at_rest()
}

fn Rehearsal.at_rest(self) -> Rehearsal {
  Rehearsal { ..self, scheme: Scheme { ..@scheme, weights: @scheme.weights.at_rest() } }
}

// All that a card has to say about its bid. One that's excluded has no score and no place.
pub data Outcome {
  bid: Bid,
  exclusion: Exclusion?,
  // The name of the requirement or criterion that ruled it out. It's empty if none did.
  missed: Text,
  score: Score?,
  tenths: Map<Criterion, Int>,
  place: Int?,
  winning_price: Price?,
}

pub fn Rehearsal.outcomes(self) -> List<Outcome> {
  claim never panics
  claim terminates
  claim result.size == @bids.size
  claim every at, card in result { identical(card, @outcome(at)) }
  claim every at, card in result {
    card.bid == @bids[at] and card.exclusion == @scheme.exclusion(card.bid)
  }

  // A valid bid gets the published formula's score, and is shown where its points came from.
  claim every card in result {
    if rulebook.is_valid(@scheme, card.bid) {
      lowest = @scheme.lowest_price(@bids)
      card.score is some(score)
        and rulebook.is_lowest_valid_price(@scheme, @bids, lowest)
        and rulebook.is_score(@scheme, card.bid, lowest, score)
        and rulebook.is_breakdown(@scheme, card.bid, score, card.tenths)
    } else {
      card.score is none and card.tenths.is_empty()
    }
  }

  // The places are in the order that the cards' own scores and prices call for.
  claim every at, card in result {
    every other, rival in result {
      if card.place is some(own) and rival.place is some(theirs) {
        (own < theirs) == is_card_ahead(result, at, other)
      }
    }
  }

  claim every at, card in result { card.place == ranking.place(@scheme, @bids, at) }
  claim every at, card in result { (card.place == 1) == (ranking.winner(@scheme, @bids) == at) }

  // The card's price is the very highest that wins, and it's missing only if none does.
  claim every at, card in result {
    every price: Price {
      wins_at(@scheme, @bids, at, price) == (price <= (card.winning_price else 0))
    }
  }

  claim every card in result {
    if not rulebook.is_compliant(@scheme, card.bid) {
      card.score is none and card.place is none and card.winning_price is none
    }
  }

  cards = List.filled_by(@bids.size, at => @outcome(at))
  prove every at, card in cards {
    every other, rival in cards {
      if card.place is some(own) and rival.place is some(theirs) {
        (own < theirs) == ranking.outranks(@scheme, @bids, at, other)
      }
    }
  } by {
    if at != other {
      ranking.places_follow_the_standings(@scheme, @bids, at, other)
    }
  }

  cards
}

pub spec fn is_card_ahead(cards: [Outcome], own: Int, rival: Int) -> Bool {
  0 <= own < cards.size
    and 0 <= rival < cards.size
    and cards[own].score is some(own_score)
    and cards[rival].score is some(rival_score)
    and rulebook.is_ahead(
      Standing { score: own_score, price: cards[own].bid.price, position: own },
      Standing { score: rival_score, price: cards[rival].bid.price, position: rival },
    )
}

fn Rehearsal.outcome(self, at: Int) -> Outcome {
  require 0 <= at < @bids.size

  Outcome {
    bid: @bids[at],
    exclusion: @scheme.exclusion(@bids[at]),
    missed: @missed(@bids[at]),
    score: @scheme.score_among(@bids, @bids[at]),
    tenths: @breakdown(@bids[at]),
    place: ranking.place(@scheme, @bids, at),
    winning_price: winning_price(@scheme, @bids, at),
  }
}

fn Rehearsal.missed(self, bid: Bid) -> Text {
  match @scheme.exclusion(bid) {
    some(:failed(unmet)) => @names.name(:requirement(unmet))
    some(:below_minimum(quality, _)) => @names.name(:quality(quality))
    some(:sitting_out) | some(:over_budget) | none => ""
  }
}

// The tenths of a point that each criterion gives. Only price's are rounded, so they always add up
// to the score that's shown.
fn Rehearsal.breakdown(self, bid: Bid) -> Map<Criterion, Int> {
  claim if @scheme.score_among(@bids, bid) is some(score) {
    result.get(:price) == score.rounded_tenths() - @scheme.quality_tenths(bid)
      and if @bids.has(bid) { rulebook.is_breakdown(@scheme, bid, score, result) }
  } else {
    result.is_empty()
  }

  claim every criterion, _ in result { @scheme.weights.has(criterion) }

  var tenths = Map<Criterion, Int>()
  score = @scheme.score_among(@bids, bid) else return tenths
  tenths[:price] = score.rounded_tenths() - @scheme.quality_tenths(bid)
  for done, quality in @scheme.weights.qualities {
    invariant tenths.get(:price) == score.rounded_tenths() - @scheme.quality_tenths(bid)
    invariant every earlier in @scheme.weights.qualities[..done] {
      tenths.get(earlier.criterion) == @scheme.tenths_for(bid, earlier)
    }

    tenths[quality.criterion] = @scheme.tenths_for(bid, quality)
  }

  proof price_earns_no_more_than_its_weight(@scheme, bid, @scheme.lowest_price(@bids))
  tenths
}

// Every other card is just as it would be had a bid that's ruled out never been sent.
pub proof fn a_failed_bid_changes_no_other_card(all: Rehearsal, failed: Int, rest: Rehearsal) {
  require 0 <= failed < all.bids.size and not rulebook.is_compliant(all.scheme, all.bids[failed])
  require rest.scheme == all.scheme
    and rest.names == all.names
    and rest.bids == all.bids.without(failed)
  claim rest.outcomes() == all.outcomes().without(failed)

  prove every at in 0..rest.bids.size {
    rest.outcome(at) == all.outcome(position_before_removal(at, failed))
  } by {
    one_card_is_unchanged(all, failed, rest, at)
  }
}
