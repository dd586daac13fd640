// A finger that lands on a control may only be scrolling the page. So it sets nothing until it has
// slid along the control, or been lifted in a tap.

// By the time that a finger has gone this many pixels, the browser has chosen whether to scroll.
const slack = 16.0

// Where in the window a finger landed, and where the control's top edge was.
data Landing { x: F64, y: F64, top: F64 }

fn can_scroll(event: PointerEvent) -> Bool { event.touch or event.pen }

fn Landing.is_slide(self, moved: PointerEvent) -> Bool {
  (moved.client_x - @x).abs() > max((moved.client_y - @y).abs(), slack)
}

// If the control has moved under the finger, the page was coasting and the finger only stopped it.
fn Landing.is_tap(self, lifted: PointerEvent) -> Bool {
  has_scrolled = (lifted.client_y - lifted.y - @top).abs() >= 1.0
  (lifted.client_y - @y).abs() <= slack and not has_scrolled
}

// Follows a finger or a pen from where it lands on a control, until it's a tap, a slide or a
// scroll. A scroll sends nothing. A mouse is never undecided, so it sets a control at once.
pub helper follow_finger(on.tap: PointerEvent, on.slide) {
  var landing: Landing? = none

  pub live is_undecided = @landing is not none

  pub fn land(event: PointerEvent) {
    @landing = if can_scroll(event) {
      Landing { x: event.client_x, y: event.client_y, top: event.client_y - event.y }
    } else {
      none
    }
  }

  pub fn move(event: PointerEvent) {
    if @landing?.is_slide(event) != true { return }
    @landing = none
    on.slide()
  }

  pub fn lift(event: PointerEvent) {
    if @landing.take()?.is_tap(event) == true { on.tap(event) }
  }

  pub fn cancel() { @landing = none }
}

// The browser moves a slider's thumb to a finger as soon as it lands. This one sends only `on.aim`
// then, and keeps the value back for `on.slide`. It forgets that value if `keeps_aim` turns false.
pub view RangeInput(
  amount: Int,
  keeps_aim: Bool = true,
  on.aim,
  on.slide: Int,
  on.release,
  on.cancel,
  ...input,
) {
  var aimed: Int? = none
  live finger = follow_finger(on.tap: send_aim(), on.slide: send_aim())

  // The browser can go on moving the thumb after it has taken a slanting swipe for scrolling.
  var is_scrolling = false

  task forget_aim {
    restart on keeps_aim

    if not keeps_aim { @aimed = none }
  }

  fn hear(chosen: Int) {
    if @finger.is_undecided {
      @aimed = chosen
      on.aim()
    } else if not @is_scrolling {
      on.slide(chosen)
    }
  }

  fn send_aim() {
    if @aimed.take() is some(chosen) { on.slide(chosen) }
  }

  thumb = @aimed else amount

  <input
    type="range"
    value={thumb}
    on.input={hear(value)}
    on.pointerdown={@finger.land(event)}
    on.pointermove={@finger.move(event)}
    on.pointerup={
      @finger.lift(event)
      @aimed = none
      on.release()
    }
    on.pointercancel={
      @finger.cancel()
      @aimed = none
      @is_scrolling = can_scroll(event)
      on.cancel()
    }
    on.touchend={@is_scrolling = false}
    on.touchcancel={@is_scrolling = false}
    on.change={on.release()}
    on.blur={on.release()}
    ...
  />
}
