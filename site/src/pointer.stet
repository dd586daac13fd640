// Dragging a piece with a mouse or a finger, telling that from a pinch, and moving a piece with the
// arrow keys.
import browser
import ./drags { Axis, dragged, nudged }
import ./held { Held }
import ./workshop

// A press becomes a drag after this many pixels, and then keeps to one axis.
const slack = 5.0

// `was_in_hand` is what the press put back.
data Drag { at: Int, start_x: F64, start_y: F64, was_in_hand: Held?, axis: Axis? = none }

// The latest drag. It lasts only as long as its trial, which anything else the player does ends.
var drag: Drag? = none

// The fingers that are on the sky. Two or more are a pinch.
var fingers = Set<Int>()

pub live is_pinching = @fingers.size > 1

data Finger { id: Int, x: F64, y: F64 }

// A lone finger on a piece or a hook, which the frame round the picture hasn't heard of.
var withheld: Finger? = none

fn Finger.of(event: PointerEvent) -> Finger {
  Finger { id: event.id, x: event.client_x, y: event.client_y }
}

// Counts a finger that has landed, and returns whether there's now a pinch.
fn joins_pinch(event: PointerEvent) -> Bool {
  if not event.touch { return false }

  // A primary finger is the only one down. Any that are left were lifted somewhere else.
  if browser.event_of(event.handle)?.as<browser.PointerEvent>()?.is_primary == true {
    @fingers.clear()
    @withheld = none
  }

  @fingers.add(event.id)
  @is_pinching
}

// Keeps a press on a piece or a hook from the frame, which would take it for the start of a pan.
// Returns false, and lets it through, if it's part of a pinch.
pub fn withhold(event: PointerEvent) -> Bool {
  if joins_pinch(event) { return false }
  event.stop_propagation()
  if event.touch { @withheld = Finger.of(event) }
  true
}

// Hears each press on the sky that isn't withheld.
pub fn land(event: PointerEvent) {
  if not joins_pinch(event) { return }
  if workshop.trial?.holder is some(:pointer(_)) {
    workshop.drop_trial()
    if @drag?.was_in_hand is some(held) { workshop.pick_up(held) }
  }

  if @withheld.take() is some(first) { tell_frame(first) }
}

// The frame zooms only by fingers that it has heard land, so this one lands again where it is now.
action tell_frame(finger: Finger) {
  overlap if running

  frame = document.query_selector(".zoomable-frame") else panic("the picture has a frame")
  _ = await frame.dispatch_event(
    browser.PointerEvent(
      "pointerdown",
      pointer_id: finger.id,
      pointer_type: "touch",
      client_x: finger.x,
      client_y: finger.y,
      buttons: 1,
      bubbles: true,
    )
  )
}

pub fn lift(event: PointerEvent) {
  _ = @fingers.swap_remove(event.id)
  if @withheld?.id == event.id { @withheld = none }
}

pub fn grab(at: Int, event: PointerEvent) {
  if not withhold(event) or event.button != 0 { return }
  if workshop.trial?.holder is some(:pointer(other)) and other != event.id { return }
  @drag = Drag {
    at,
    start_x: event.client_x,
    start_y: event.client_y,
    was_in_hand: workshop.in_hand,
  }

  workshop.select(at)
  workshop.hold(:pointer(event.id))
}

// `grain` is how many centimeters a pixel covers.
pub fn follow(event: PointerEvent, grain: F64) {
  if @withheld?.id == event.id { @withheld = Finger.of(event) }
  if not workshop.is_held_by(:pointer(event.id)) { return }
  held = @drag else panic("a drag's trial begins with a grab")
  original = workshop.trial?.before else panic("a drag has a trial")
  (across, down) = (event.client_x - held.start_x, event.client_y - held.start_y)
  if held.axis is none and across.hypot(down) < slack { return }
  axis: Axis = held.axis else if across.abs() > down.abs() { :sideways } else { :upright }
  @drag = Drag { ..held, axis }
  distance = if axis == :sideways { across } else { down }
  workshop.try_out(dragged(original, held.at, axis, distance * grain))
}

pub fn release(event: PointerEvent) { workshop.release(:pointer(event.id)) }

pub fn cancel(event: PointerEvent) { workshop.cancel(:pointer(event.id)) }

pub fn press_key(at: Int, event: KeyEvent) {
  (axis, direction) = match event.key {
    "ArrowUp" => (Axis.upright, -1)
    "ArrowDown" => (Axis.upright, 1)
    "ArrowLeft" => (Axis.sideways, -1)
    "ArrowRight" => (Axis.sideways, 1)
    else => return
  }

  event.prevent_default()
  event.stop_propagation()
  workshop.select(at)
  workshop.change_to(nudged(workshop.mobile, at, axis, direction * if event.shift { 5 } else { 1 }))
}
