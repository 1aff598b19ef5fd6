// What follows from the rehearsal that's on the screen, and every edit that can be made to it.
import ./rules/bid { Mark, Price, Quality, Requirement }
import ./rules/bidders
import ./rules/naming { Item }
import ./rules/rehearsal { Rehearsal }
import ./rules/samples
import ./rules/scoring { Method, Minimum }
import ./rules/spoilers { find_spoiler, sat_out }
import ./rules/tender
import ./rules/weight_list
import ./rules/weights { Criterion, Percent }
import ./session { adjust, change }

pub live current = session.current
pub live names = @current.names
pub live criteria = @current.scheme.weights.criteria()
pub live qualities = @current.scheme.weights.qualities
pub live requirements = @current.scheme.requirements
pub live outcomes = @current.outcomes()
pub live newcomer = samples.newcomer(@current.bids)
pub live spoiler = find_spoiler(@current.scheme, @current.bids)

pub fn move_weight(criterion: Criterion, percent: Percent) {
  adjust(it => it.scheme.weights = it.scheme.weights.moved(criterion, percent))
}

pub fn use_weight_list(typed: Str) { change(it => weight_list.use_list(edit it, typed)) }

pub fn set_method(method: Method) { change(it => it.scheme.method = method) }

pub fn try_price_weight(method: Method, percent: Percent) {
  change(it => {
    it.scheme.method = method
    it.scheme.weights = it.scheme.weights.moved(:price, percent)
  })
}

pub fn set_budget(budget: Price) { adjust(it => it.scheme.budget = budget) }

pub fn add_quality(typed: Str) { change(it => tender.add_quality(edit it, typed)) }

pub fn remove_quality(quality: Quality) { change(it => tender.remove_quality(edit it, quality)) }

pub fn set_minimum(quality: Quality, minimum: Minimum?) {
  change(it => it.scheme.minimums[Int(quality)] = minimum)
}

pub fn add_requirement(typed: Str) { change(it => tender.add_requirement(edit it, typed)) }

pub fn remove_requirement(requirement: Requirement) {
  change(it => tender.remove_requirement(edit it, requirement))
}

pub fn rename_item(item: Item, typed: Str) {
  change(it => tender.rename_item(edit it, item, typed))
}

pub fn rename_bidder(at: Int, typed: Str) { change(it => bidders.rename(edit it.bids, at, typed)) }

pub fn set_price(at: Int, price: Price) { adjust(it => it.bids[at].price = price) }

pub fn try_winning_price(at: Int) {
  price = @outcomes[at].winning_price else return
  change(it => it.bids[at].price = price)
}

pub fn set_mark(at: Int, quality: Quality, mark: Mark) {
  adjust(it => it.bids[at].marks[Int(quality)] = mark)
}

pub fn set_requirement(at: Int, requirement: Requirement, is_met: Bool) {
  change(it => it.bids[at].requirements_met[Int(requirement)] = is_met)
}

pub fn set_sitting_out(at: Int, is_sitting_out: Bool) {
  change(it => it.bids[at].is_sitting_out = is_sitting_out)
}

pub fn sit_out(group: [Int]) { change(it => it.bids = sat_out(it.bids, group)) }

pub fn add_bid() {
  bid = @newcomer else return
  change(it => bidders.add(edit it, bid))
}

pub fn remove_bid(at: Int) { change(it => _ = it.bids.remove(at)) }
