// Keeps the rehearsal that's on the screen, saves it, and remembers its steps for Undo. Other files
// can only edit it through `adjust` and `change`, where each edit is proved to respect the locks,
// and to keep the bidders' names apart.
import storage
import extra/undo { History }
import ./rules/bidders { are_told_apart }
import ./rules/rehearsal { Rehearsal }
import ./rules/samples
import ./rules/saves/loading { read_save }
import ./rules/tender
import ./rules/weights { Criterion, Weights }

live saved = storage.slot(
  "rehearsal",
  samples.opening(),
  from_text: read_save,
  on.outside_change: follow_other_tab(),
)

pub var current: Rehearsal = @saved.value

// The sample is standing in for a saved rehearsal that couldn't be read, and hasn't been changed.
pub var is_stand_in = @saved.is_unreadable

// The rehearsal as it was before the drag or the typing that's under way.
var settled = @current
var history = History<Rehearsal>.new()

live is_settled = @current.looks_like(@settled)
pub live can_undo = not @is_settled or @history.can_undo()
pub live can_redo = @is_settled and @history.can_redo()

// Makes one of a run of changes, such as a drag's, which Undo takes back together.
pub fn adjust<E>(make_change: fn(edit Rehearsal) fails E) fails E {
  overwrite(it => {
    // No edit gives two bidders one name. As a `proved require`, this would share the proof of the
    // locks, which would then have to assume that comparing names returns.
    claim if are_told_apart(old it.bids) { are_told_apart(it.bids) }

    was = copy it.scheme.weights
    make_change(edit it)
    hold_to_locks(was, it.scheme.weights)
  })
}

// This does nothing as the page runs, but an edit that could move a locked weight, or set or
// release a lock, fails its proof here.
fn hold_to_locks(was: Weights, now: Weights) {
  proved require every criterion: Criterion {
    now.is_locked(criterion) == was.is_locked(criterion)
      and if was.is_locked(criterion) { now.percent(criterion) == was.percent(criterion) }
  }
}

// This takes no notice of the locks, so it has to stay private.
fn overwrite<E>(make_change: fn(edit Rehearsal) fails E) fails E {
  make_change(edit @current)

  // Saved text that couldn't be read is left alone until something really changes.
  if @is_stand_in and @current.looks_like(samples.opening()) { return }
  @is_stand_in = false
  @saved.set(@current)
}

// Ends a run of changes. One that ends where it began isn't a step, so it doesn't end Redo.
pub fn settle() {
  if not @is_settled { @history.record(@settled) }
  @settled = @current
}

// Makes a change that's a step of its own. One that's refused has to leave the rehearsal as it was.
pub fn change<E>(make_change: fn(edit Rehearsal) fails E) fails E {
  settle()
  adjust(make_change)
  settle()
}

pub fn undo() {
  settle()
  @history.undo(edit @settled)
  overwrite(it => it = copy @settled)
}

pub fn redo() {
  settle()
  @history.redo(edit @settled)
  overwrite(it => it = copy @settled)
}

// The history goes, or Undo would erase the other tab's work.
fn follow_other_tab() {
  @current = @saved.value
  @is_stand_in = false
  @settled = @current
  @history.clear()
}

pub fn start_over() { change(it => tender.start_over(edit it)) }

pub fn toggle_lock(criterion: Criterion) {
  settle()
  overwrite(it => it.scheme.weights.toggle_lock(criterion))
  settle()
}
