import ../rules/scoring { Method }
import ../state
import ./price_chart { PriceChart }
import ./winner_strip { WinnerStrip }

pub view WhatIf() {
  live weights = state.current.scheme.weights

  <section class="panel stack what-if" aria-labelledby="what-if-title">
    <div>
      <h2 id="what-if-title">"What if price counted for more, or less?"</h2>
      <p class="muted">
        if not @weights.can_move(:price) {
          "Your locks hold price at {@weights.percent(:price)}%. Free it to see the rest."
        } else if @weights.unlocked_total() < 100 {
          "Your locks let price go from 0% to {@weights.unlocked_total()}%. Press a strip to try it."
        } else {
          "Here's every price weight from 0% to 100% at once. Press a strip to try it."
        }
      </p>
    </div>
    <PriceChart/>
    for method in Method.all { <WinnerStrip method={method}/> }
    <small class="muted">
      "Weights are whole percentages, so a close race can flip back and forth."
    </small>
  </section>
}
