// The hooks that light up while a piece or a copy is in hand.
import ./art/rooms { Drawing, Hung }
import ./hand
import ./names { hook_name }
import ./pickups { Pickup }
import ./pieces { Hook, new_piece }
import ./pinches
import ./pose { Point, Pose }
import ./sky
import ./workshop

// The hook is about to go, so the focus moves to the new piece, ready for the arrow keys.
fn hang_on(hook: Hook) {
  workshop.hang_on(hook)
  if hand.selected is some(at) { Window.focus("piece-{at}") }
}

// `size` is a radius that's comfortable to press, at the picture's scale.
pub view OfferedHooks(pickup: Pickup, pose: Pose, size: F64) {
  // A pinch can bring the hooks back, and the focus would then scroll the page under the fingers.
  var wants_focus = not pinches.is_pinching

  for at, hook in pickup.hooks(sky.mobile) key at {
    <OfferedHook
      pickup={pickup}
      hook={hook}
      point={pose.hook_point(sky.mobile, hook)}
      size={size}
      takes_focus={@wants_focus and at == 0}
    />
  }
}

view OfferedHook(pickup: Pickup, hook: Hook, point: Point, size: F64, takes_focus: Bool) {
  piece = match pickup {
    :from_tray(kind) => new_piece(kind, hook)
    :copy_of(top) => sky.mobile.pieces.get(top) else return
  }

  <g class="offer" transform="translate({point.x} {point.y})">
    <g class="preview">
      <line class="rope" y2={piece.rope} stroke-width="8"/>
      <g transform="translate(0 {piece.rope})">
        if pickup is :copy_of(_) { <Hung piece={piece}/> } else { <Drawing kind={piece.kind}/> }
      </g>
    </g>
    <g
      class="hook"
      role="button"
      tabindex="0"
      autofocus={takes_focus}
      aria-label="Hang it {hook_name(sky.mobile, hook)}"
      on.pointerdown={pinches.withhold(event)}
      on.click={hang_on(hook)}
      on.keydown.enter={hang_on(hook)}
      on.keydown.space.prevent={hang_on(hook)}
    >
      <circle class="ripple" r={size * 1.7}/>
      <circle r={size} stroke-width={size / 6.0}/>
      <path d="M {-size / 2.0} 0 h {size} M 0 {-size / 2.0} v {size}" stroke-width={size / 5.0}/>
    </g>
  </g>
}
