// Dragging a piece with a mouse or a finger, and moving it with the arrow keys.
import ./drags { Axis, dragged, nudged }
import ./workshop

// A press becomes a drag after this many pixels, and then keeps to one axis.
const slack = 5.0

data Drag { pointer: Int, at: Int, start_x: F64, start_y: F64, axis: Axis? = none }

var drag: Drag? = none

pub fn grab(at: Int, event: PointerEvent) {
  // The frame round the picture would take this for the start of a pan.
  event.stop_propagation()
  if event.button != 0
      or (@drag is some(held) and held.pointer != event.id and workshop.is_trying) {
    return
  }

  workshop.select(at)
  workshop.try_out(workshop.mobile)
  @drag = Drag { pointer: event.id, at, start_x: event.client_x, start_y: event.client_y }
}

// `grain` is how many centimeters a pixel covers.
pub fn follow(event: PointerEvent, grain: F64) {
  held = @drag else return

  // Anything else that the player does ends the trial, and so the drag.
  original = workshop.before_trial else {
    @drag = none
    return
  }

  if held.pointer != event.id { return }
  (across, down) = (event.client_x - held.start_x, event.client_y - held.start_y)
  if held.axis is none and across.hypot(down) < slack { return }
  axis: Axis = held.axis else if across.abs() > down.abs() { :sideways } else { :upright }
  @drag = Drag { ..held, axis }
  distance = if axis == :sideways { across } else { down }
  workshop.try_out(dragged(original, held.at, axis, distance * grain))
}

pub fn release(event: PointerEvent) {
  if @drag?.pointer != event.id { return }
  @drag = none
  workshop.keep_trial()
}

pub fn cancel(event: PointerEvent) {
  if @drag?.pointer != event.id { return }
  @drag = none
  workshop.drop_trial()
}

pub fn press_key(at: Int, event: KeyEvent) {
  (axis, direction) = match event.key {
    "ArrowUp" => (Axis.upright, -1)
    "ArrowDown" => (Axis.upright, 1)
    "ArrowLeft" => (Axis.sideways, -1)
    "ArrowRight" => (Axis.sideways, 1)
    else => return
  }

  event.prevent_default()
  event.stop_propagation()
  workshop.select(at)
  workshop.change_to(nudged(workshop.mobile, at, axis, direction * if event.shift { 5 } else { 1 }))
}
