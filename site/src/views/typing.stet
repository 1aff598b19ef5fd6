// What she has typed in a box, and not yet entered. It's kept here, and not in the box, because a
// finger can work a slider without taking the focus, and the typing has to be dealt with first.
import widgets/toasts
import ../rules/bid { Price, max_price }
import ../rules/money { pounds, read_price }
import ../rules/typed_weight { read_weight }
import ../rules/weights { Criterion }
import ../session
import ../state
import ./refusing { explain }

pub type Draft = weight(Criterion, Text) | price(PriceDraft) | name(title: Text, text: Text)

// While the text isn't a price, the one from before the typing began applies, so a slip at the end
// of "860,00x" doesn't leave £86,000 behind.
pub data PriceDraft { label: Text, text: Text, fallback: Price }

pub fn PriceDraft.price(self) -> Price { read_price(@text) else @fallback }

pub const price_advice: Text = "Use whole pounds, from £1 to {pounds(max_price)}."

// Leaving a box enters its text, so there's never more than one.
pub var draft: Draft? = none

pub fn keep(take typed: Draft) { @draft = typed }

pub fn drop() { @draft = none }

// Uses the draft as a step of its own, or says why not. Its box goes back to what's in use.
pub fn enter() {
  typed = @draft.take() else return
  match typed {
    :weight(criterion, text) => enter_weight(criterion, text)
    :name(title, text) => enter_name(title, text)
    // A price is used at every key, so there's only a refusal left to give.
    :price(it) => if read_price(it.text) is none {
      toasts.show("{it.label} is still {pounds(it.fallback)}. {price_advice}", kind: :warning)
    }
  }

  session.settle()
}

fn enter_weight(criterion: Criterion, text: Str) {
  weights = state.current.scheme.weights
  if not weights.has(criterion) { return }  // Another tab has removed it.
  unmoved = "{state.names.criterion(criterion)} is still {weights.percent(criterion)}%."
  wanted = read_weight(text)
    else return toasts.show("{unmoved} Use a whole number from 0 to 100.", kind: :warning)
  if wanted == weights.percent(criterion) { return }
  if weights.can_move(criterion) {
    state.move_weight(criterion, wanted)
  } else {
    toasts.show("{unmoved} The locks leave it no room to move.", kind: :warning)
  }
}

fn enter_name(title: Str, text: Str) {
  // Another tab may have removed that bidder.
  at = state.current.bids.find_where(it => it.title() == title) else return
  state.rename(at, text) catch refused { explain(refused) }
}
