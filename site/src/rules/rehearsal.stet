// A scheme with its bids, and how each of them fares.
import json { Json }
import ./bid { Bid, Price, Quality, Requirement }
import ./ranking
import ./scoring { Exclusion, Scheme, Score }
import ./weights { Criterion }
import ./winning_price { winning_price, wins_at }

// There's a color for each of them.
pub const max_bids = 8

pub data Rehearsal { scheme: Scheme, bids: List<Bid> where it.size <= max_bids }
pub Rehearsal is Json

// All that a card has to say about its bid. One that's excluded has no score and no place.
pub data Outcome {
  bid: Bid,
  exclusion: Exclusion?,
  score: Score?,
  tenths: Map<Criterion, Int>,
  place: Int?,
  winning_price: Price?,
}

pub fn Rehearsal.outcomes(self) -> List<Outcome> { List.filled_by(@bids.size, at => @outcome(at)) }

fn Rehearsal.outcome(self, at: Int) -> Outcome {
  require 0 <= at < @bids.size
  claim (result.place == 1) == (ranking.winner(@scheme, @bids) == at)

  // The card's price is the very highest that wins, and it's missing only if none does.
  claim every price: Price {
    wins_at(@scheme, @bids, at, price) == (price <= (result.winning_price else 0))
  }

  claim if any requirement: Requirement { not @bids[at].meets(requirement) } {
    result.score is none and result.place is none and result.winning_price is none
  }

  Outcome {
    bid: @bids[at],
    exclusion: @scheme.exclusion(@bids[at]),
    score: @scheme.score_among(@bids, @bids[at]),
    tenths: @breakdown(@bids[at]),
    place: ranking.place(@scheme, @bids, at),
    winning_price: winning_price(@scheme, @bids, at),
  }
}

// The tenths of a point that each criterion gives. Only price's are rounded, so they always add up
// to the score that's shown.
fn Rehearsal.breakdown(self, bid: Bid) -> Map<Criterion, Int> {
  var tenths = Map<Criterion, Int>()
  score = @scheme.score_among(@bids, bid) else return tenths
  tenths[:price] = score.rounded_tenths() - @scheme.quality_tenths(bid)
  for quality in Quality.all { tenths[quality.criterion] = @scheme.tenths_for(bid, quality) }
  tenths
}
