// Counting the fingers on the sky, to tell a pinch from a press or a drag.
import browser
import ./pointer

// Two or more are a pinch.
var fingers = Set<Int>()

pub live is_pinching = @fingers.size > 1

data Finger { id: Int, x: F64, y: F64 }

// A lone finger on a piece or a hook, which the frame round the picture hasn't heard of.
var withheld: Finger? = none

fn Finger.of(event: PointerEvent) -> Finger {
  Finger { id: event.id, x: event.client_x, y: event.client_y }
}

// Whether this press, once it has been counted, is part of a pinch.
pub fn includes(event: PointerEvent) -> Bool { event.touch and @is_pinching }

fn count(event: PointerEvent) {
  if not event.touch { return }

  // A primary finger is the only one down. Any that are left were lifted somewhere else.
  if browser.event_of(event.handle)?.as<browser.PointerEvent>()?.is_primary == true {
    @fingers.clear()
    @withheld = none
  }

  @fingers.add(event.id)
}

// Hears a press on a piece or a hook. Unless it's part of a pinch, it's kept from the frame, which
// would take it for the start of a pan.
pub fn withhold(event: PointerEvent) {
  count(event)
  if includes(event) { return }
  event.stop_propagation()
  if event.touch { @withheld = Finger.of(event) }
}

// Hears each press on the sky that isn't withheld.
pub fn land(event: PointerEvent) {
  count(event)
  if not includes(event) { return }
  pointer.give_way()
  if @withheld.take() is some(first) { tell_frame(first) }
}

// The frame zooms only by fingers that it has heard land, so this one lands again where it is now.
action tell_frame(finger: Finger) {
  overlap if running

  frame = document.query_selector(".zoomable-frame") else panic("the picture has a frame")
  _ = await frame.dispatch_event(
    browser.PointerEvent(
      "pointerdown",
      pointer_id: finger.id,
      pointer_type: "touch",
      client_x: finger.x,
      client_y: finger.y,
      buttons: 1,
      bubbles: true,
    )
  )
}

pub fn follow(event: PointerEvent) {
  if @withheld?.id == event.id { @withheld = Finger.of(event) }
}

pub fn lift(event: PointerEvent) {
  _ = @fingers.swap_remove(event.id)
  if @withheld?.id == event.id { @withheld = none }
}
