// What the player has in hand, waiting for a hook, or else which piece they've selected.
import widgets/toasts
import ./mobile { Mobile }
import ./names { refusal_text }
import ./pickups { Pickup }
import ./pieces { Kind }
import ./sky
import ./trials

// What was picked up, and the monastery as it was then.
var picked: (Pickup, Mobile)? = none

// A copy names its original by position, so it's in hand only while the monastery is unchanged.
pub live pickup = match @picked {
  some((:copy_of(_), source)) if source != sky.mobile => none
  else => @picked?.0
}

pub var selected: Int? = none

// Lets go of whatever is picked, selected or being dragged.
pub fn put_down() {
  trials.keep()
  @picked = none
  @selected = none
}

pub fn select(at: Int) {
  put_down()
  @selected = at
}

// A press on the empty sky may be the start of a pan, so a piece in hand stays there.
pub fn select_nothing() {
  if not trials.is_open { @selected = none }
}

// Picking the same kind again puts it back.
pub fn pick(kind: Kind) {
  was_in_hand = @pickup == Pickup.from_tray(kind)
  put_down()
  if not was_in_hand { pick_up(:from_tray(kind)) }
}

// If the copy is refused, its original stays selected.
pub fn pick_copy() { pick_up(:copy_of(@selected else return)) }

pub fn pick_up(pickup: Pickup) {
  if pickup.burden(sky.mobile) > sky.mobile.spare_lift() { return refuse(pickup) }
  put_down()
  @picked = (pickup, sky.mobile)
}

pub fn refuse(pickup: Pickup) { toasts.show(refusal_text(sky.mobile, pickup)) }
