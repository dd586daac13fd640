// Movement that's only for show: the camera's glide, and the swing of a beam that's just been
// loaded.
import ./camera { Camera }
import ./mobile { Mobile }
import ./scene { Scene }
import ./sky
import ./trials
import ./workshop

pub var camera = Camera.framing(sky.day)

// This is added to each beam's lean while it swings, and is otherwise empty.
pub var sway = List<Int>()

var last_seen = sky.mobile
var hangings_seen = 0

// The camera keeps still during a drag, so that the piece stays under the pointer.
task follow_monastery {
  run while not trials.is_open
  restart on sky.mobile

  (from, to) = (@camera, Camera.framing(sky.day))
  if from == to { return }
  await animate(450.0, part => @camera = to + (from - to) * (1.0 - part).powi(3))
}

task swing_after_hanging {
  restart on sky.mobile

  // Anything that's hung on a hook swings, and so does one more piece that comes some other way.
  was_hung = workshop.times_hung > @hangings_seen
  swings = was_hung or sky.mobile.pieces.size == @last_seen.pieces.size + 1
  jolt: List<Int> = if swings { jolt_between(@last_seen, sky.mobile) } else { [] }
  (@last_seen, @hangings_seen) = (sky.mobile, workshop.times_hung)
  @sway = jolt
  if jolt.is_empty() { return }
  await animate(1200.0, part => {
    strength = (part * 8.0).cos() * (1.0 - part).powi(4)
    @sway = jolt.map(lean => (F64(lean) * strength).to_int_clamped())
  })

  @sway = []
}

// How far each beam was from its new lean. It's empty unless the new pieces all come last.
fn jolt_between(before: Mobile, after: Mobile) -> List<Int> {
  count = before.pieces.size
  if after.pieces.size <= count or after.pieces[..count] != before.pieces[..] { return [] }
  (was, now) = (Scene.at_dawn(before).pose.leans, Scene.at_dawn(after).pose.leans)
  List.filled_by(count, at => was[at] - now[at])
}

// Calls `show` on each frame, with a part that ends at exactly 1.
fn animate(milliseconds: F64, show: fn(F64)) {
  if Window.matches_media("(prefers-reduced-motion: reduce)") { return show(1.0) }
  began = await Window.next_frame()
  var part = 0.0
  while part < 1.0 {
    part = min((await Window.next_frame() - began) / milliseconds, 1.0)
    show(part)
  }
}
