// Why a change wasn't made. Each text but `entry` is the name of a criterion, a requirement or a
// bidder.
pub type Refusal =
  | name_length
  | bidder_name_length
  | name_taken(Text)
  | no_room_for_quality
  | no_room_for_requirement
  | locked(Text)
  | last_quality(Text)
  | others_locked(Text)
  // To start over, she has to unlock all of the first list, and any one of the second.
  | must_unlock(all_of: List<Text>, one_of: List<Text>)
  // The rest are about a list of weights.
  | bad_entry(entry: Text)
  | wrong_count(needed: Int, given: Int)
  | wrong_total(Int)
  | would_move_locked(held_at: List<(Text, Int)>)
