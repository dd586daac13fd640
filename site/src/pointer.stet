// Dragging a piece with a mouse or a finger.
import ./drags { Axis, Drag, dragged }
import ./hand
import ./sky
import ./trials

// A press becomes a drag after this many pixels, and then keeps to one axis.
const slack = 5.0

fn current_drag() -> Drag? {
  if trials.current?.owner is some(:drag(drag)) { drag } else { none }
}

fn is_dragging(event: PointerEvent) -> Bool { current_drag()?.pointer == event.id }

pub fn grab(at: Int, event: PointerEvent) {
  if event.button != 0 { return }
  if current_drag() is some(other) and other.pointer != event.id { return }
  drag = Drag {
    pointer: event.id,
    at,
    start_x: event.client_x,
    start_y: event.client_y,
    was_in_hand: hand.pickup,
  }

  hand.select(at)
  trials.begin(:drag(drag))
}

// `grain` is how many centimeters a pixel covers.
pub fn follow(event: PointerEvent, grain: F64) {
  trial = trials.current else return
  :drag(drag) = trial.owner else return
  if drag.pointer != event.id { return }
  (across, down) = (event.client_x - drag.start_x, event.client_y - drag.start_y)
  if drag.axis is none and across.hypot(down) < slack { return }
  axis: Axis = drag.axis else if across.abs() > down.abs() { :sideways } else { :upright }
  distance = if axis == :sideways { across } else { down }
  sky.show(dragged(trial.before, drag.at, axis, distance * grain))
  if drag.axis is none { trials.lock_axis(axis) }
}

pub fn release(event: PointerEvent) {
  if is_dragging(event) { trials.keep() }
}

pub fn cancel(event: PointerEvent) {
  if is_dragging(event) { trials.drop() }
}

// A pinch drops the drag that its first finger began, and gives back what was in hand.
pub fn give_way() {
  drag = current_drag() else return
  trials.drop()
  if drag.was_in_hand is some(pickup) { hand.pick_up(pickup) }
}
