// Dragging a piece with a mouse or a finger, and moving it with the arrow keys.
import ./drags { Axis, dragged, nudged }
import ./workshop

// A press becomes a drag after this many pixels, and then keeps to one axis.
const slack = 5.0

data Drag { at: Int, start_x: F64, start_y: F64, axis: Axis? = none }

// The latest drag. It lasts only as long as its trial, which anything else the player does ends.
var drag: Drag? = none

pub fn grab(at: Int, event: PointerEvent) {
  // The frame round the picture would take this for the start of a pan.
  event.stop_propagation()
  if event.button != 0 { return }
  if workshop.trial?.holder is some(:pointer(other)) and other != event.id { return }
  workshop.select(at)
  workshop.hold(:pointer(event.id))
  @drag = Drag { at, start_x: event.client_x, start_y: event.client_y }
}

// `grain` is how many centimeters a pixel covers.
pub fn follow(event: PointerEvent, grain: F64) {
  if not workshop.is_held_by(:pointer(event.id)) { return }
  held = @drag else panic("a drag's trial begins with a grab")
  original = workshop.trial?.before else panic("a drag has a trial")
  (across, down) = (event.client_x - held.start_x, event.client_y - held.start_y)
  if held.axis is none and across.hypot(down) < slack { return }
  axis: Axis = held.axis else if across.abs() > down.abs() { :sideways } else { :upright }
  @drag = Drag { ..held, axis }
  distance = if axis == :sideways { across } else { down }
  workshop.try_out(dragged(original, held.at, axis, distance * grain))
}

pub fn release(event: PointerEvent) { workshop.release(:pointer(event.id)) }

pub fn cancel(event: PointerEvent) { workshop.cancel(:pointer(event.id)) }

pub fn press_key(at: Int, event: KeyEvent) {
  (axis, direction) = match event.key {
    "ArrowUp" => (Axis.upright, -1)
    "ArrowDown" => (Axis.upright, 1)
    "ArrowLeft" => (Axis.sideways, -1)
    "ArrowRight" => (Axis.sideways, 1)
    else => return
  }

  event.prevent_default()
  event.stop_propagation()
  workshop.select(at)
  workshop.change_to(nudged(workshop.mobile, at, axis, direction * if event.shift { 5 } else { 1 }))
}
