// What she has typed in a box and not yet entered, and what becomes of it when she does something
// else. It's kept here, and not in the box, because a finger can work a slider without taking the
// focus, and the typing has to be dealt with first.
import widgets/toasts
import ../rules/bid { Price, max_price }
import ../rules/money { pounds, read_price }
import ../rules/typed_weight { read_weight }
import ../rules/weights { Criterion }
import ../session
import ../state
import ./refusing { explain }

// Which box it is. A bidder is known by its title, which no other has, since another tab may move
// its card while she types.
pub type BoxId = weight(Criterion) | name(bidder: Text) | price(PriceBox)
pub type PriceBox = bid(bidder: Text) | budget

// Only a price has a fallback, which is the one from before the typing began. It applies while the
// text isn't a price, so a slip at the end of "860,00x" doesn't leave £86,000 behind.
type Draft { box: BoxId, text: Text, fallback: Price? = none }

// Leaving a box enters its text, so there's never more than one.
var draft: Draft? = none

pub live is_waiting = @draft is not none

pub fn text_in(box: BoxId) -> Text? { draft_in(box)?.text }

fn draft_in(box: BoxId) -> Draft? {
  typed = try @draft
  if typed.box != box { return none }

  // A typed price gives way if something else changes that price.
  if box is :price(it) and typed.price() != it.in_use() { return none }
  typed
}

fn Draft.price(self) -> Price? { read_price(@text) else @fallback }

// A price is used at every key. Anything else waits to be entered.
pub fn type_in(box: BoxId, text: Str) {
  :price(price_box) = box else {
    @draft = Draft { box, text }
    return
  }

  fallback = draft_in(box)?.fallback else price_box.in_use() else return
  @draft = Draft { box, text, fallback }
  price_box.set(read_price(text) else fallback)
}

// Uses the draft as a step of its own, or says why not. Its box goes back to what's in use.
pub fn enter() {
  typed = @draft.take() else return
  match typed.box {
    :weight(criterion) => enter_weight(criterion, typed.text)
    :name(bidder) => enter_name(bidder, typed.text)
    // It's in use already, so there's only a refusal left to give.
    :price(box) => if read_price(typed.text) is none and typed.fallback is some(price) {
      toasts.show("{box.label()} is still {pounds(price)}. {price_advice}", kind: :warning)
    }
  }

  session.settle()
}

fn enter_weight(criterion: Criterion, text: Str) {
  weights = state.current.scheme.weights
  if not weights.has(criterion) { return }  // Another tab has removed it.
  unmoved = "{state.names.criterion(criterion)} is still {weights.percent(criterion)}%."
  wanted = read_weight(text)
    else return toasts.show("{unmoved} Use a whole number from 0 to 100.", kind: :warning)
  if wanted == weights.percent(criterion) { return }
  if weights.can_move(criterion) {
    state.move_weight(criterion, wanted)
  } else {
    toasts.show("{unmoved} The locks leave it no room to move.", kind: :warning)
  }
}

fn enter_name(bidder: Str, text: Str) {
  at = position_of(bidder) else return
  state.rename_bidder(at, text) catch refused { explain(refused) }
}

// It's none if another tab has removed or renamed that bidder.
fn position_of(bidder: Str) -> Int? { state.current.bids.find_where(it => it.title() == bidder) }

// Escape drops a typed name, and takes back a typed price. A weight's box ignores it.
pub fn escape(box: BoxId) {
  if box is :weight(_) { return }
  if box is :price(it) and draft_in(box)?.fallback is some(price) { it.set(price) }
  @draft = none
}

// A typed weight isn't a step until it's entered, so Undo only drops it. A price has been a step
// since its first key, so that's undone whole.
pub fn around_undo(undo: fn()) {
  box = @draft?.box
  if box is some(:weight(_) | :price(_)) { @draft = none }
  if box is not some(:weight(_)) { undo() }
}

// A typed weight is entered first, as going to the Redo button would.
pub fn around_redo(redo: fn()) {
  match @draft?.box {
    some(:weight(_)) => enter()
    some(:price(_)) => @draft = none
    some(:name(_)) | none => {}
  }

  redo()
}

// The draft is entered before a lock is set or released, unless it has to wait for that lock.
pub fn around_lock(criterion: Criterion, toggle: fn()) {
  if not waits_for_lock(criterion) { enter() }
  toggle()
  enter()
}

// A weight that's typed in another box would move this one off the figure that she's locking.
fn waits_for_lock(criterion: Criterion) -> Bool {
  @draft?.box is some(:weight(typed))
    and typed != criterion
    and not state.current.scheme.weights.is_locked(criterion)
}

// A mouse takes the focus as its button goes down, which would enter the draft before the click.
// These two stop that, for a control whose click enters the draft itself.
pub fn hold_for_click(press: PointerEvent) {
  if @is_waiting { press.prevent_default() }
}

pub fn hold_for_lock(criterion: Criterion, press: PointerEvent) {
  if waits_for_lock(criterion) { press.prevent_default() }
}

pub const price_advice: Text = "Use whole pounds, from £1 to {pounds(max_price)}."

pub fn PriceBox.label(self) -> Text {
  match self {
    :bid(bidder) => "{bidder} price"
    :budget => "Yearly budget"
  }
}

fn PriceBox.in_use(self) -> Price? {
  match self {
    :bid(bidder) => state.current.bids[try position_of(bidder)].price
    :budget => state.current.scheme.budget
  }
}

fn PriceBox.set(self, price: Price) {
  match self {
    :bid(bidder) => if position_of(bidder) is some(at) { state.set_price(at, price) }
    :budget => state.set_budget(price)
  }
}
