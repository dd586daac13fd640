// A finger that lands on a control may only be scrolling the page. So it sets nothing until it has
// slid along the control, or been lifted in a tap.

// By the time that a finger has gone this many pixels, the browser has chosen whether to scroll.
const slack = 16.0

// Where in the window a finger landed, and where the control's top edge was.
pub type Landing { x: F64, y: F64, top: F64 }

fn can_scroll(event: PointerEvent) -> Bool { event.touch or event.pen }

// This is none for a mouse, which sets a control as soon as it's pressed.
pub fn Landing.of(event: PointerEvent) -> Landing? {
  if not can_scroll(event) { return none }
  Landing { x: event.client_x, y: event.client_y, top: event.client_y - event.y }
}

pub fn Landing.is_slide(self, moved: PointerEvent) -> Bool {
  (moved.client_x - @x).abs() > max((moved.client_y - @y).abs(), slack)
}

// If the control has moved under the finger, the page was coasting and the finger only stopped it.
pub fn Landing.is_tap(self, lifted: PointerEvent) -> Bool {
  has_scrolled = (lifted.client_y - lifted.y - @top).abs() >= 1.0
  (lifted.client_y - @y).abs() <= slack and not has_scrolled
}

// The browser moves a slider's thumb to a finger as soon as it lands. This one sends only `on.aim`
// then, and keeps the value back for `on.slide`. It forgets that value if `is_held` turns false.
pub view RangeInput(
  amount: Int,
  is_held: Bool = true,
  on.aim,
  on.slide: Int,
  on.release,
  on.cancel,
  ...input,
) {
  var landing: Landing? = none
  var aimed: Int? = none

  // The browser can go on moving the thumb after it has taken a slanting swipe for scrolling.
  var is_scrolling = false

  task forget_aim {
    restart on is_held

    if not is_held { @aimed = none }
  }

  fn hear(chosen: Int) {
    if @landing is not none {
      @aimed = chosen
      on.aim()
    } else if not @is_scrolling {
      on.slide(chosen)
    }
  }

  fn decide(is_meant: Bool) {
    @landing = none
    if @aimed.take() is some(chosen) and is_meant { on.slide(chosen) }
  }

  thumb = @aimed else amount

  <input
    type="range"
    value={thumb}
    on.input={hear(value)}
    on.pointerdown={@landing = Landing.of(event)}
    on.pointermove={if @landing?.is_slide(event) == true { decide(true) }}
    on.pointerup={
      decide(@landing?.is_tap(event) == true)
      on.release()
    }
    on.pointercancel={
      decide(false)
      @is_scrolling = can_scroll(event)
      on.cancel()
    }
    on.touchend={@is_scrolling = false}
    on.touchcancel={@is_scrolling = false}
    on.change={on.release()}
    on.blur={on.release()}
    ...
  />
}
