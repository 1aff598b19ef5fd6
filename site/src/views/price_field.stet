import widgets/toasts
import ../rules/bid { Price, max_price }
import ../rules/money { pounds, read_price }

// What's being typed. While that isn't a price, the one from before the typing began applies, so a
// slip at the end of "860,00x" doesn't leave £86,000 behind.
type Draft { text: Text, fallback: Price }

fn Draft.price(self) -> Price { read_price(@text) else @fallback }

const advice: Text = "Use whole pounds, from £1 to {pounds(max_price)}."

// A field that reports its price at every key.
pub view PriceField(label: Str, price: Price, on.change: Price) {
  var typed: Draft? = none

  // A draft is dropped if something else changes the price.
  live draft = if @typed?.price() == price { @typed } else { none }
  live is_invalid = @draft is some(draft) and read_price(draft.text) is none

  fn type_in(text: Str) {
    next = Draft { text, fallback: @draft?.fallback else price }
    @typed = next
    on.change(next.price())
  }

  fn finish() {
    if @is_invalid {
      toasts.show("{label} is still {pounds(price)}. {advice}", kind: :warning)
    }

    @typed = none
  }

  fn cancel() {
    if @draft is some(draft) { on.change(draft.fallback) }
    @typed = none
  }

  <div class="price-field">
    <div class="input">
      <span aria-hidden="true">"£"</span>
      <input
        inputmode="numeric"
        autocomplete="off"
        aria-label={label}
        aria-invalid={@is_invalid}
        value={@draft?.text else price.with_commas()}
        on.input={type_in(value)}
        on.blur={finish()}
        on.keydown.enter={finish()}
        on.keydown.escape={cancel()}
      />
    </div>
    if @is_invalid { <small role="alert">{advice}</small> }
  </div>
}
