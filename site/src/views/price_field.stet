import ../rules/bid { Price }
import ../rules/money { read_price }
import ./draft_box { DraftBox }
import ./typing { PriceBox, price_advice }

pub view PriceField(box: PriceBox, price: Price) {
  live is_invalid = typing.text_in(:price(box)) is some(text) and read_price(text) is none

  <div class="price-field">
    <div class="input">
      <span aria-hidden="true">"£"</span>
      <DraftBox
        class="amount"
        autocomplete="off"
        aria-label={box.label()}
        aria-invalid={@is_invalid}
        box={:price(box)}
        in_use={price.with_commas()}
      />
    </div>
    if @is_invalid { <small role="alert">{price_advice}</small> }
  </div>
}
