// Moving the piece that has the focus with the arrow keys.
import ./drags { Axis, nudged }
import ./hand
import ./sky
import ./workshop

pub fn press(at: Int, event: KeyEvent) {
  (axis, direction) = match event.key {
    "ArrowUp" => (Axis.upright, -1)
    "ArrowDown" => (Axis.upright, 1)
    "ArrowLeft" => (Axis.sideways, -1)
    "ArrowRight" => (Axis.sideways, 1)
    else => return
  }

  event.prevent_default()
  event.stop_propagation()
  hand.select(at)
  workshop.change_to(nudged(sky.mobile, at, axis, direction * if event.shift { 5 } else { 1 }))
}
