import icons { Icon }
import widgets/menus
import ../rules/bid { Bid }
import ../rules/rehearsal { Outcome }
import ../state
import ../words/card
import ./bid_form { BidForm }
import ./draft_box { DraftBox }
import ./sweeper { Sweeper }
import ./typing { BoxId }

pub view BidCard(at: Int, outcome: Outcome) {
  live bid = outcome.bid
  live name_box = BoxId.name(@bid.title())
  live name: Text = typing.text_in(@name_box) else @bid.name

  <article
    class="bid color-{@bid.color.name}"
    class.winner={outcome.place == 1}
    class.excluded={outcome.place is none}
    aria-label={@bid.title()}
  >
    <header>
      <span class="place">{card.place(outcome)}</span>
      <Sweeper outcome={outcome}/>
      <div class="identity">
        <div class="whole-name" data-name={@name}>
          <DraftBox
            class="name"
            aria-label="Name of bidder {at + 1}"
            autocomplete="off"
            placeholder={@bid.title()}
            box={@name_box}
            in_use={@bid.name}
          />
        </div>
        <p>{@bid.character}</p>
        <CardMenu at={at} bid={@bid}/>
      </div>
    </header>
    <ScoreBar outcome={outcome}/>
    <WinningPrice outcome={outcome} on.accept={state.try_winning_price(at)}/>
    <BidForm at={at} outcome={outcome}/>
  </article>
}

view CardMenu(at: Int, bid: Bid) {
  <menus.Menu class="icon ghost more" aria-label="More for {bid.title()}">
    view label() { <Icon name={icons.ellipsis}/> }
    <menus.MenuItem on.click={state.set_sitting_out(at, not bid.is_sitting_out)}>
      if bid.is_sitting_out { "Bring back" } else { "Sit out" }
    </menus.MenuItem>
    <menus.MenuItem on.click={state.remove_bid(at)}>"Remove"</menus.MenuItem>
  </menus.Menu>
}

view ScoreBar(outcome: Outcome) {
  <div class="score">
    <p>
      <strong>{card.score(outcome)}</strong>
      <span class="muted">
        if outcome.score is none { " not scored" } else { " points of 100" }
      </span>
    </p>
    <div class="bar" aria-hidden="true">
      for criterion in state.criteria {
        tenths = outcome.tenths.get(criterion) else 0
        <span class="criterion-{criterion.name}" style.width="{F64(tenths) / 10.0}%"></span>
      }
    </div>
  </div>
}

view WinningPrice(outcome: Outcome, on.accept) {
  live tag = card.price_tag(outcome)

  <div class="price-tag">
    <p>"{@tag.lead} " <strong>{@tag.amount}</strong> " " <span>{@tag.note}</span></p>
    if outcome.winning_price is some(price) {
      <button
        class="small"
        aria-label="Try this price for {outcome.bid.title()}"
        aria-disabled={price == outcome.bid.price}
        on.click={on.accept()}
      >
        "Try this price"
      </button>
    }
    <RoomForReasons/>
  </div>
}

// A mark that's dragged below its minimum brings a reason into the price tag. If the tag grew to
// fit it, the slider would move under her hand. So each such reason is laid out here, unseen.
view RoomForReasons() {
  for quality in state.qualities {
    least = state.current.scheme.minimum(quality) else continue
    <span class="spacer">{card.below_minimum(state.names.name(:quality(quality)), 0, least)}</span>
  }
}
