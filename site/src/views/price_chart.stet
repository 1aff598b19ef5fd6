// A line for each bidder, of its winning price against the weight on price.
import ../rules/curves { Curve, axis_step, axis_steps, price_curves }
import ../rules/money { pounds }
import ../rules/scoring { Scheme }
import ../state

pub view PriceChart() {
  live weights = state.current.scheme.weights

  // This stays the same while the price slider moves, so the curves aren't worked out again.
  live from_zero = Scheme { ..state.current.scheme, weights: @weights.moved(:price, 0) }
  live bids = state.current.bids
  live lines = price_curves(@from_zero, @bids)
  live step = axis_step(@lines)
  live top = axis_steps * @step
  live now = @weights.percent(:price)

  <div class="chart">
    <h3>"The most that each bidder could charge, and still win"</h3>
    <ul class="legend">
      for line in @lines {
        is_in_sight = line.points.any(it => it.winning_price is some(price) and price <= @top)
        <li>
          <span class="swatch color-{line.bid.color.name}"></span>
          {line.bid.title()}
          if not is_in_sight { " (above the chart)" }
        </li>
      }
    </ul>
    <div
      class="plot"
      role="img"
      aria-label="A chart of the winning prices that the cards give at each price weight"
    >
      for level in 1..=axis_steps {
        <div class="level" style.bottom="{height(level * @step, @top)}%">
          <span>{pounds(level * @step)}</span>
        </div>
      }
      <svg viewBox="0 0 100 100" preserveAspectRatio="none">
        for line in @lines {
          <path class="color-{line.bid.color.name}" d={path(line, @top)}/>
        }
      </svg>
      <div class="now" style.left="{@now}%">
        <b>"{@now}%"</b>
        for at, outcome in state.outcomes key at {
          if outcome.winning_price is some(price) and price <= @top {
            <span
              class="dot color-{outcome.bid.color.name}"
              data-tip="{outcome.bid.title()}: {pounds(price)}"
              style.bottom="{height(price, @top)}%"
            ></span>
          }
        }
      </div>
    </div>
    <p class="muted axis" aria-hidden="true">
      <span>"0%"</span><span>"Weight on price"</span><span>"100%"</span>
    </p>
  </div>
}

// As a percentage of the plot's height.
fn height(price: Int, top: Int) -> F64 { 100.0 * F64(price) / F64(top) }

// The line breaks off wherever no price would win. Each piece begins with a line of no length, so
// that a lone point shows as a dot.
fn path(curve: Curve, top: Int) -> Text {
  var steps = "", is_drawing = false
  for point in curve.points {
    if point.winning_price is some(price) {
      spot = "{point.percent},{(100.0 - height(price, top)).to_fixed(2)}"
      if not is_drawing { steps += "M{spot} " }
      steps += "L{spot} "
    }

    is_drawing = point.winning_price is not none
  }

  steps
}
