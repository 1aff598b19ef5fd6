// What the page says when it won't make a change.
import ../rules/likeness { max_name_length }
import ../rules/refusal { Refusal }
import ../rules/scoring { max_requirements }
import ../rules/weights { max_qualities }
import ./lists { listed }

pub fn reason(refused: Refusal) -> Text {
  match refused {
    :name_length => "A name needs 1 to {max_name_length} characters."
    :bidder_name_length => "A bidder's name can have up to {max_name_length} characters."
    :name_taken(name) => "You already have “{name}”. Choose a different name."
    :no_room_for_quality =>
      "There's room for {max_qualities} quality criteria. Remove one to add another."
    :no_room_for_requirement =>
      "There's room for {max_requirements} requirements. Remove one to add another."
    :locked(name) => "{name} is locked. Unlock its weight to remove it."
    :last_quality(name) =>
      "{name} is your last quality criterion. Add another before you remove it."
    :others_locked(name) =>
      "Every other weight is locked, so none can take the share of {name}. Unlock one first."
    :must_unlock(all_of, one_of) => what_to_unlock(all_of, one_of)
    :bad_entry(entry) => "“{entry}” isn't a whole number from 0 to 100."
    :wrong_count(needed, 0) => "The list needs {needed} weights, and has none."
    :wrong_count(needed, given) => "The list needs {needed} weights, and has {given}."
    :wrong_total(total) => "The list makes {total}%, and needs to make 100%."
    :would_move_locked(held_at) => what_to_keep(held_at)
  }
}

fn what_to_keep(held_at: [(Text, Int)]) -> Text {
  weights = listed(held_at.map(((name, percent)) => "{name} at {percent}%"), "and")
  them = if held_at.size == 1 { "it" } else { "them" }
  "A locked weight can't move. Keep {weights}, or unlock {them}."
}

fn what_to_unlock(all_of: [Text], one_of: [Text]) -> Text {
  var steps = List<Text>()
  if not all_of.is_empty() {
    steps.push("unlock {listed(all_of, "and")}, which you added or renamed")
  }

  if not one_of.is_empty() {
    steps.push("unlock {listed(one_of, "or")}, so that the sample's weights can reach 100%")
  }

  "To start over, {steps.join(". Also ")}."
}
