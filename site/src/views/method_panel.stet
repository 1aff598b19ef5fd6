import ../rules/scoring { Method }
import ../state
import ../words/scheme { price_rule, tie_rule }
import ./price_field { PriceField }

pub view MethodPanel() {
  live chosen = state.current.scheme

  <section class="panel method" aria-labelledby="method-title">
    <h2 id="method-title">"Score price against"</h2>
    <div class="segmented" role="group" aria-labelledby="method-title">
      for method in Method.all {
        <button aria-pressed={method == @chosen.method} on.click={state.set_method(method)}>
          {method.label}
        </button>
      }
    </div>
    if @chosen.method == :fixed_budget {
      <label>
        <span>"Yearly budget"</span>
        <PriceField box={:budget} price={@chosen.budget}/>
      </label>
    }
    <p class="muted rule">{price_rule(@chosen)}</p>
    <p class="muted">{tie_rule}</p>
  </section>
}
