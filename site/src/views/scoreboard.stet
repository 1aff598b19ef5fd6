import icons { Icon }
import ../state
import ../words/card
import ./sweeper { Sweeper }

// On a narrow screen the cards are far below the sliders, so this keeps their figures in sight.
pub view Scoreboard() {
  <ul class="scoreboard" aria-label="Scores and winning prices">
    for at, outcome in state.outcomes key at {
      <li class="color-{outcome.bid.color.name}" class.winner={outcome.place == 1}>
        <Sweeper outcome={outcome}/>
        <b>
          if state.spoiler is some(spoiler) and spoiler.losers.has(at) {
            <span role="img" aria-label="Decides who wins">
              <Icon name={icons.triangle_alert}/>" "
            </span>
          }
          {outcome.bid.title()}
        </b>
        <p>
          {card.place(outcome)}
          if outcome.score is not none { " · {card.score(outcome)}" }
        </p>
        <p class="limit">{card.brief_price_tag(outcome)}</p>
      </li>
    }
  </ul>
}
