// What dragging a piece, or pressing an arrow key on it, does to the mobile.
import ./changes { is_adjusted, with_setting }
import ./mobile { Mobile }
import ./pickups { Pickup }
import ./pieces { Setting }

pub type Axis = upright | sideways

// A pointer that's down on the piece at this position. It began at these pixels of the window, and
// `was_in_hand` is what its press put back.
pub data Drag {
  pointer: Int,
  at: Int,
  start_x: F64,
  start_y: F64,
  was_in_hand: Pickup?,
  axis: Axis? = none,
}

// Up or down changes a piece's rope. Sideways, a beam slides through its knot, and anything else
// stretches the beam that it hangs from. `distance` is in centimeters, down or to the right.
pub fn dragged(mobile: Mobile, at: Int, axis: Axis, distance: F64) -> Mobile {
  claim is_adjusted(mobile, result)

  piece = mobile.pieces[at]
  if axis == :upright { return shifted(mobile, at, :rope, distance) }

  if piece.kind == :beam {
    return shifted(mobile, at, :knot, -distance * 100.0 / F64(piece.span))
  }

  // An end moves by only its own arm's share of a change in the span.
  (holder, share) = match piece.hook {
    :left(beam) => (beam, -mobile.pieces[beam].knot)
    :right(beam) => (beam, 100 - mobile.pieces[beam].knot)
    else => return mobile
  }

  shifted(mobile, holder, :span, distance * 100.0 / F64(share))
}

// The smallest move along an axis. `direction` is 1 for down or right, and -1 for up or left.
pub fn nudged(mobile: Mobile, at: Int, axis: Axis, direction: Int) -> Mobile {
  claim is_adjusted(mobile, result)

  piece = mobile.pieces[at]
  if axis == :upright { return stepped(mobile, at, :rope, direction) }
  if piece.kind == :beam { return stepped(mobile, at, :knot, -direction) }
  match piece.hook {
    :left(beam) => stepped(mobile, beam, :span, -direction)
    :right(beam) => stepped(mobile, beam, :span, direction)
    else => mobile
  }
}

// Changes a setting by the whole number of steps that's nearest to this amount.
fn shifted(mobile: Mobile, at: Int, setting: Setting, amount: F64) -> Mobile {
  stepped(mobile, at, setting, (amount / F64(setting.step)).round().to_int_clamped(-10_000, 10_000))
}

fn stepped(mobile: Mobile, at: Int, setting: Setting, steps: Int) -> Mobile {
  with_setting(mobile, at, setting, setting.of(mobile.pieces[at]) + steps * setting.step)
}
