import icons { Icon }
import ../rules/rehearsal { max_bids }
import ../state
import ./bid_card { BidCard }

pub view Bids() {
  <section aria-label="Bids" tabindex="-1">
    <div class="bids">
      for at, outcome in state.outcomes key at { <BidCard at={at} outcome={outcome}/> }
    </div>
    <div class="row">
      <button class="small" disabled={state.newcomer is none} on.click={state.add_bid()}>
        <Icon name={icons.plus}/>
        "Add a bidder"
      </button>
      <p class="muted">
        if state.outcomes.is_empty() {
          "There are no bidders. Add a few to see what your weights would do."
        } else if state.newcomer is none {
          "There's room for {max_bids} bidders. Remove one to add another."
        } else {
          "Each winning price supposes that the other bids stay as they are."
        }
      </p>
    </div>
  </section>
}
