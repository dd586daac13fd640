// Dragging a piece with a mouse or a finger.
import ./drags { Axis, dragged }
import ./held { Held }
import ./workshop

// A press becomes a drag after this many pixels, and then keeps to one axis.
const slack = 5.0

// `was_in_hand` is what the press put back.
data Drag { at: Int, start_x: F64, start_y: F64, was_in_hand: Held?, axis: Axis? = none }

// The latest drag. It lasts only as long as its trial, which anything else the player does ends.
var drag: Drag? = none

pub fn grab(at: Int, event: PointerEvent) {
  if event.button != 0 { return }
  if workshop.trial?.holder is some(:pointer(other)) and other != event.id { return }
  @drag = Drag {
    at,
    start_x: event.client_x,
    start_y: event.client_y,
    was_in_hand: workshop.in_hand,
  }

  workshop.select(at)
  workshop.hold(:pointer(event.id))
}

// `grain` is how many centimeters a pixel covers.
pub fn follow(event: PointerEvent, grain: F64) {
  if not workshop.is_held_by(:pointer(event.id)) { return }
  held = @drag else panic("a drag's trial begins with a grab")
  original = workshop.trial?.before else panic("a drag has a trial")
  (across, down) = (event.client_x - held.start_x, event.client_y - held.start_y)
  if held.axis is none and across.hypot(down) < slack { return }
  axis: Axis = held.axis else if across.abs() > down.abs() { :sideways } else { :upright }
  @drag = Drag { ..held, axis }
  distance = if axis == :sideways { across } else { down }
  workshop.try_out(dragged(original, held.at, axis, distance * grain))
}

pub fn release(event: PointerEvent) { workshop.release(:pointer(event.id)) }

pub fn cancel(event: PointerEvent) { workshop.cancel(:pointer(event.id)) }

// A pinch drops the drag that its first finger began, and gives back what was in hand.
pub fn give_way() {
  if workshop.trial?.holder is not some(:pointer(_)) { return }
  workshop.drop_trial()
  if @drag?.was_in_hand is some(held) { workshop.pick_up(held) }
}
