import ../rules/rehearsal { Outcome }
import ../rules/weights { Criterion }
import ../words/card
import ./sweeper { Sweeper }

pub view BidCard(outcome: Outcome) {
  live bid = outcome.bid

  <article
    class="bid color-{@bid.color.name}"
    class.winner={outcome.place == 1}
    class.excluded={outcome.place is none}
    aria-label={@bid.name}
  >
    <header>
      <span class="place">{card.place(outcome)}</span>
      <Sweeper outcome={outcome}/>
      <div class="identity">
        <h3 class="name">{@bid.name}</h3>
        <p>{@bid.character}</p>
      </div>
    </header>
    <ScoreBar outcome={outcome}/>
    <WinningPrice outcome={outcome}/>
  </article>
}

view ScoreBar(outcome: Outcome) {
  <div class="score">
    <p>
      <strong>{card.score(outcome)}</strong>
      <span class="muted">
        if outcome.score is none { " not scored" } else { " points of 100" }
      </span>
    </p>
    <div class="bar" aria-hidden="true">
      for criterion in Criterion.all {
        tenths = outcome.tenths.get(criterion) else 0
        <span class="criterion-{criterion.name}" style.width="{F64(tenths) / 10.0}%"></span>
      }
    </div>
  </div>
}

view WinningPrice(outcome: Outcome) {
  live tag = card.price_tag(outcome)

  <div class="price-tag">
    <p>"{@tag.lead} " <strong>{@tag.amount}</strong> " {@tag.note}"</p>
  </div>
}
