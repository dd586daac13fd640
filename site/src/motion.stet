// Movement that's only for show: the camera's glide, and the swing of a beam that's just been
// loaded.
import ./camera { Camera }
import ./mobile { Mobile }
import ./scene { Scene }
import ./sky
import ./trials
import ./workshop

pub var camera = Camera.framing(sky.day)

// This is added to each beam's lean while it swings, and is otherwise empty.
pub var sway = List<Int>()

var last_seen = sky.mobile

// The camera keeps still during a drag, so that the piece stays under the pointer.
task follow_monastery {
  run while not trials.is_open
  restart on sky.mobile

  (from, to) = (@camera, Camera.framing(sky.day))
  if from == to { return }
  await animate(450.0, part => @camera = to + (from - to) * (1.0 - part).powi(3))
}

task swing_after_hanging {
  restart on sky.mobile

  jolt = jolt_between(@last_seen, sky.mobile)
  @last_seen = sky.mobile
  @sway = jolt
  if jolt.is_empty() { return }
  await animate(1200.0, part => {
    strength = (part * 8.0).cos() * (1.0 - part).powi(4)
    @sway = jolt.map(lean => (F64(lean) * strength).to_int_clamped())
  })

  @sway = []
}

// How far each beam was from its new lean, if the change was to hang one more piece, or a copy.
// Only a copy adds several and leaves the first of them selected.
fn jolt_between(before: Mobile, after: Mobile) -> List<Int> {
  count = before.pieces.size
  added = after.pieces.size - count
  was_hung = added == 1 or (added > 1 and workshop.selected == count)
  if not was_hung or after.pieces[..count] != before.pieces[..] { return [] }
  (was, now) = (Scene.at_dawn(before).pose.leans, Scene.at_dawn(after).pose.leans)
  List.filled_by(count, at => was[at] - now[at])
}

// Calls `show` on each frame, with a part that ends at exactly 1.
fn animate(milliseconds: F64, show: fn(F64)) {
  if Window.matches_media("(prefers-reduced-motion: reduce)") { return show(1.0) }
  began = await Window.next_frame()
  var part = 0.0
  while part < 1.0 {
    part = min((await Window.next_frame() - began) / milliseconds, 1.0)
    show(part)
  }
}
