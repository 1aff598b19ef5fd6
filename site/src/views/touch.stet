// What a slider makes of a touch. The browser moves a slider as soon as a finger lands on it,
// before it knows whether that finger will scroll the page. So the move is held back until the
// finger taps or goes sideways. A pen counts as a finger, since it can scroll too.

// This is all that a slider remembers between events. Its two parts change independently, and
// `may_move` says what each combination means.
pub type Touch {
  finger: Finger = :absent,
  // The slider has moved, by any means, and hasn't yet ended that step of Undo.
  pub readonly has_moved: Bool = false,
}

type Finger =
  // There's none, so any move comes from a mouse or a key.
  | absent
  // It has landed, and may yet tap, drag or scroll.
  | undecided(Landing)
  // It has tapped or gone sideways. Unlike a mouse, it can still turn out to be half of a pinch.
  | sliding
  // It's scrolling the page, it only stopped a glide, or its press was interrupted.
  | ignored

// A finger that landed to stop a glide may go on to drag, but lifting it isn't a tap.
type Landing { x: F64, y: F64, stopped_glide: Bool, held_move: Int? = none }

// A second finger doesn't interrupt a drag, but two that are down beforehand are a pinch.
table may_move(finger: Finger, has_moved: Bool, has_several_fingers: Bool) -> Bool {
  :absent       | _     | _    => true
  :undecided(_) | _     | _    => false
  :sliding      | false | true => false
  :sliding      | _     | _    => true
  :ignored      | _     | _    => false
}

// By the time that a finger has gone this many pixels, the browser has chosen whether to scroll.
const slop = 16.0

pub fn Touch.new() -> Touch { Touch {} }

pub fn Touch.is_undecided(self) -> Bool { @finger is :undecided(_) }

pub fn Touch.is_dragging(self) -> Bool { @finger == :sliding and @has_moved }

// Returns whether a move that the browser reports should be made now.
pub fn Touch.admit(edit self, wanted: Int, has_several_fingers: Bool) -> Bool {
  if edit @finger is :undecided(landing) { landing.held_move = wanted }
  if not may_move(@finger, @has_moved, has_several_fingers) { return false }
  @has_moved = true
  true
}

pub fn Touch.land(edit self, x: F64, y: F64, stopped_glide: Bool) {
  @finger = :undecided(Landing { x, y, stopped_glide })
}

// A finger that lands while another is scrolling the page gets here without having called `land`.
pub fn Touch.ignore_unless_landed(edit self) {
  if @finger == :absent { @finger = :ignored }
}

// Returns the move that was held back, if the finger has now gone sideways.
pub fn Touch.go_to(edit self, x: F64, y: F64) -> Int? {
  :undecided(landing) = @finger else return none
  (across, down) = ((x - landing.x).abs(), (y - landing.y).abs())
  if max(across, down) <= slop { return none }
  @finger = if across > down { :sliding } else { :ignored }
  if @finger == :sliding { landing.held_move } else { none }
}

// Returns the move that was held back, if this was a tap.
pub fn Touch.lift(edit self) -> Int? {
  :undecided(landing) = @finger else return none
  @finger = if landing.stopped_glide { :ignored } else { :sliding }
  if @finger == :sliding { landing.held_move } else { none }
}

pub fn Touch.interrupt(edit self) { @finger = :ignored }

pub fn Touch.forget_finger(edit self) { @finger = :absent }

pub fn Touch.end_step(edit self) { @has_moved = false }
