// A strip from 0% to 100% on price, colored by who would win there.
import ../rules/money { pounds }
import ../rules/scoring { Method, Scheme }
import ../rules/sweep { Stretch, spoiling_stretches, winning_stretches }
import ../rules/weights { Percent }
import ../state
import ./typing

// Each of the 101 price weights gets an equal share of the strip's width.
fn width_of(count: Int) -> F64 { F64(count) * 100.0 / 101.0 }

fn ranges(stretches: [Stretch]) -> Text {
  stretches.map(it => if it.from == it.to { "{it.to}%" } else { "{it.from}–{it.to}%" }).join(", ")
}

pub view WinnerStrip(method: Method) {
  live scheme = Scheme { ..state.current.scheme, method }
  live bids = state.current.bids
  live winning = winning_stretches(@scheme, @bids)
  live spoiling = spoiling_stretches(@scheme, @bids)
  live is_chosen = method == state.current.scheme.method

  fn try_weight(percent: Percent) {
    typing.enter()
    state.try_price_weight(method, percent)
  }

  <div class="method method-{method.name}">
    <h3>
      "Who wins against the {method.label.lower_ascii()}"
      if method == :fixed_budget { " of {pounds(@scheme.budget)}" }
    </h3>
    <div class="strip">
      for stretch in @winning {
        bid = @bids[stretch.bid]
        <button
          class="plain stretch color-{bid.color.name}"
          aria-label="{method.label}: try {stretch.middle()}% on price, where {bid.title()} wins"
          data-tip="Try {stretch.middle()}% on price"
          style.left="{width_of(stretch.from)}%"
          style.width="{width_of(stretch.to - stretch.from + 1)}%"
          // Leaving a box would enter it, and redraw the strip before the press was over.
          on.mousedown={typing.hold_for_click(event)}
          on.click={try_weight(stretch.middle())}
        ></button>
      }
      for stretch in @spoiling {
        <span
          class="hatch"
          style.left="{width_of(stretch.from)}%"
          style.width="{width_of(stretch.to - stretch.from + 1)}%"
        ></span>
      }
      if @is_chosen {
        <span class="marker" style.left="{width_of(@scheme.weights.percent(:price))}%"></span>
      }
    </div>
    <Legend winning={@winning} spoiling={@spoiling}/>
  </div>
}

view Legend(winning: List<Stretch>, spoiling: List<Stretch>) {
  <ul class="legend">
    for at in Set.of(winning.map(it => it.bid)) {
      bid = state.current.bids[at]
      <li>
        <span class="swatch color-{bid.color.name}"></span>
        "{bid.title()} "
        <b>{ranges(winning.filter(it => it.bid == at))}</b>
      </li>
    }
    if not spoiling.is_empty() {
      <li><span class="swatch hatch"></span>"An also-ran decides "<b>{ranges(spoiling)}</b></li>
    }
    if winning.is_empty() { <li>"Nobody, since there's no valid bid."</li> }
  </ul>
}
