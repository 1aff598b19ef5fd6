import ../rules/bid { Price }
import ../rules/money { read_price }
import ./typing { PriceDraft, price_advice }
import ./undo_keys { run_shortcut_in_figure }

// A field that reports its price at every key.
pub view PriceField(label: Str, price: Price, on.change: Price) {
  // A draft is dropped if something else changes the price.
  live draft: PriceDraft? = match typing.draft {
    some(:price(it)) if it.label == label and it.price() == price => it
    else => none
  }

  live is_invalid = @draft is some(draft) and read_price(draft.text) is none

  fn type_in(text: Str) {
    next = PriceDraft { label, text, fallback: @draft?.fallback else price }
    typing.keep(:price(next))
    on.change(next.price())
  }

  fn cancel() {
    if @draft is some(draft) { on.change(draft.fallback) }
    typing.drop()
  }

  <div class="price-field">
    <div class="input">
      <span aria-hidden="true">"£"</span>
      <input
        inputmode="numeric"
        autocomplete="off"
        aria-label={label}
        aria-invalid={@is_invalid}
        value={@draft?.text else price.with_commas()}
        on.input={type_in(value)}
        on.change={typing.enter()}
        on.blur={typing.enter()}
        on.keydown={run_shortcut_in_figure(event)}
        on.keydown.enter={typing.enter()}
        on.keydown.escape={cancel()}
      />
    </div>
    if @is_invalid { <small role="alert">{price_advice}</small> }
  </div>
}
