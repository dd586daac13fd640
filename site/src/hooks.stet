// The hooks that light up while a piece is in hand.
import ./art/rooms { Drawing }
import ./changes { hooks_for }
import ./names { hook_name }
import ./pieces { Hook, Kind, new_piece }
import ./pose { Point, Pose }
import ./workshop

// The hook is about to go, so the focus moves to the new piece, ready for the arrow keys.
fn hang_on(hook: Hook) {
  workshop.hang_on(hook)
  if workshop.selected is some(at) { Window.focus("piece-{at}") }
}

// `size` is a radius that's comfortable to press, at the picture's scale.
pub view OfferedHooks(kind: Kind, pose: Pose, size: F64) {
  for at, hook in hooks_for(workshop.mobile, kind) key at {
    <OfferedHook
      kind={kind}
      hook={hook}
      point={pose.hook_point(workshop.mobile, hook)}
      size={size}
      is_first={at == 0}
    />
  }
}

view OfferedHook(kind: Kind, hook: Hook, point: Point, size: F64, is_first: Bool) {
  rope = new_piece(kind, hook).rope

  <g class="offer" transform="translate({point.x} {point.y})">
    <g class="preview">
      <line class="rope" y2={rope} stroke-width="8"/>
      <g transform="translate(0 {rope})"><Drawing kind={kind}/></g>
    </g>
    <g
      class="hook"
      role="button"
      tabindex="0"
      autofocus={is_first}
      aria-label="Hang it {hook_name(workshop.mobile, hook)}"
      on.pointerdown={event.stop_propagation()}
      on.click={hang_on(hook)}
      on.keydown.enter={hang_on(hook)}
      on.keydown.space.prevent={hang_on(hook)}
    >
      <circle class="ripple" r={size * 1.7}/>
      <circle r={size} stroke-width={size / 6.0}/>
      <path d="M {-size / 2.0} 0 h {size} M 0 {-size / 2.0} v {size}" stroke-width={size / 5.0}/>
    </g>
  </g>
}
