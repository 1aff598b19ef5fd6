// The rehearsal that's on the screen, and every way to change it.
import storage
import extra/undo { History }
import ./rules/bid { Mark, Price, Quality, Requirement }
import ./rules/rehearsal { Rehearsal }
import ./rules/samples
import ./rules/scoring { Method }
import ./rules/spoilers { find_spoilers }
import ./rules/weights { Criterion, Percent }

live saved = storage.slot("rehearsal", samples.opening, on.outside_change: follow_other_tab())

pub var current: Rehearsal = @saved.value
pub live outcomes = @current.outcomes()
pub live newcomer = samples.newcomer(@current.bids)

// There's never more than one, as spoilers.stet proves.
pub live spoiler = find_spoilers(@current.scheme, @current.bids).first()

// The rehearsal as it was before the drag or the typing that's under way.
var settled = @current
var history = History<Rehearsal>.new()

pub live can_undo = @current != @settled or @history.can_undo()
pub live can_redo = @current == @settled and @history.can_redo()

// Makes one of a run of changes, such as a drag's, which Undo takes back together.
fn adjust(make_change: fn(edit Rehearsal)) {
  make_change(edit @current)
  @saved.set(@current)
}

// Ends a run of changes.
pub fn settle() {
  if @current != @settled { @history.record(@settled) }
  @settled = @current
}

// Makes a change that's a step of its own.
fn change(make_change: fn(edit Rehearsal)) {
  settle()
  adjust(make_change)
  settle()
}

pub fn undo() {
  settle()
  @history.undo(edit @settled)
  adjust(it => it = copy @settled)
}

pub fn redo() {
  settle()
  @history.redo(edit @settled)
  adjust(it => it = copy @settled)
}

// The history goes, or Undo would erase the other tab's work.
fn follow_other_tab() {
  @current = @saved.value
  @settled = @current
  @history.clear()
}

pub fn start_over() { change(it => it = samples.opening) }

pub fn move_weight(criterion: Criterion, percent: Percent) {
  adjust(it => it.scheme.weights = it.scheme.weights.moved(criterion, percent))
}

pub fn toggle_lock(criterion: Criterion) { change(it => it.scheme.weights.toggle_lock(criterion)) }

pub fn set_method(method: Method) { change(it => it.scheme.method = method) }

pub fn try_price_weight(method: Method, percent: Percent) {
  change(it => {
    it.scheme.method = method
    it.scheme.weights = it.scheme.weights.moved(:price, percent)
  })
}

pub fn set_budget(budget: Price) { adjust(it => it.scheme.budget = budget) }

pub fn rename(at: Int, name: Str) { adjust(it => it.bids[at].name = name) }

pub fn set_price(at: Int, price: Price) { adjust(it => it.bids[at].price = price) }

pub fn try_winning_price(at: Int) {
  price = @outcomes[at].winning_price else return
  change(it => it.bids[at].price = price)
}

pub fn set_mark(at: Int, quality: Quality, mark: Mark) {
  adjust(it => it.bids[at].marks[Int(quality)] = mark)
}

pub fn set_requirement(at: Int, requirement: Requirement, is_met: Bool) {
  change(it => it.bids[at].requirements_met[Int(requirement)] = is_met)
}

pub fn set_sitting_out(at: Int, is_sitting_out: Bool) {
  change(it => it.bids[at].is_sitting_out = is_sitting_out)
}

pub fn add_bid() {
  bid = @newcomer else return
  change(it => it.bids.push(bid))
}

pub fn remove_bid(at: Int) { change(it => _ = it.bids.remove(at)) }
