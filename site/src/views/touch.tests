// A finger has landed, and the browser has already asked to move the slider to 7.
fn landed(stopped_glide: Bool = false) -> Touch {
  var touch = Touch()
  touch.land(100.0, 100.0, stopped_glide: stopped_glide)
  touch.ignore_unless_landed()
  expect not touch.admit(7, has_several_fingers: false)
  touch
}

test "a mouse or a key moves the slider at once, whatever is on the screen" {
  var touch = Touch()
  expect touch.admit(7, has_several_fingers: each(false, true))
  expect touch.has_moved and not touch.is_dragging()
}

test "a tap gives its move as the finger lifts, unless it stopped a glide" {
  stopped_glide = each(false, true)
  var touch = landed(stopped_glide)
  expect touch.go_to(116.0, 100.0) is none
  expect touch.lift() == if stopped_glide { none } else { some(7) }
  expect touch.admit(7, has_several_fingers: false) == not stopped_glide
}

test "a finger that goes sideways drags, and a second one can't stop it once it has moved" {
  var touch = landed(stopped_glide: each(false, true))
  expect touch.go_to(each(83.0, 117.0), 110.0) == 7
  expect not touch.admit(7, has_several_fingers: true) and not touch.is_dragging()
  expect touch.admit(7, has_several_fingers: false) and touch.is_dragging()
  expect touch.admit(8, has_several_fingers: true)
  touch.end_step()
  expect not touch.is_dragging()
}

test "a finger that scrolls, is interrupted or lands unseen moves nothing until it has gone" {
  var touch = landed()
  match each("scrolls", "interrupted", "unseen") {
    "scrolls" => expect touch.go_to(120.0, 120.0) is none
    "interrupted" => touch.interrupt()
    else => {
      touch = Touch()
      touch.ignore_unless_landed()
    }
  }

  expect touch.go_to(300.0, 100.0) is none and touch.lift() is none
  expect not touch.admit(8, has_several_fingers: false) and not touch.has_moved
  touch.forget_finger()
  expect touch.admit(8, has_several_fingers: false)
}
