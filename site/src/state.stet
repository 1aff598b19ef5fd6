// The rehearsal that's on the screen, and every way to change it.
import ./rules/bid { Mark, Price, Quality, Requirement }
import ./rules/samples
import ./rules/scoring { Method }
import ./rules/spoilers { find_spoilers }
import ./rules/weights { Criterion, Percent }

pub var current = samples.opening
pub live outcomes = @current.outcomes()
pub live newcomer = samples.newcomer(@current.bids)

// There's never more than one, as spoilers.stet proves.
pub live spoiler = find_spoilers(@current.scheme, @current.bids).first()

pub fn move_weight(criterion: Criterion, percent: Percent) {
  @current.scheme.weights = @current.scheme.weights.moved(criterion, percent)
}

pub fn toggle_lock(criterion: Criterion) { @current.scheme.weights.toggle_lock(criterion) }

pub fn set_method(method: Method) { @current.scheme.method = method }

pub fn set_budget(budget: Price) { @current.scheme.budget = budget }

pub fn rename(at: Int, name: Str) { @current.bids[at].name = name }

pub fn set_price(at: Int, price: Price) { @current.bids[at].price = price }

pub fn try_winning_price(at: Int) {
  @current.bids[at].price = @outcomes[at].winning_price else return
}

pub fn set_mark(at: Int, quality: Quality, mark: Mark) {
  @current.bids[at].marks[Int(quality)] = mark
}

pub fn set_requirement(at: Int, requirement: Requirement, is_met: Bool) {
  @current.bids[at].requirements_met[Int(requirement)] = is_met
}

pub fn set_sitting_out(at: Int, is_sitting_out: Bool) {
  @current.bids[at].is_sitting_out = is_sitting_out
}

pub fn add_bid() { @current.bids.push(@newcomer else return) }

pub fn remove_bid(at: Int) { _ = @current.bids.remove(at) }
