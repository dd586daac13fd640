// What the player can do to the monastery on show.
import ./changes { without_piece }
import ./hand
import ./history
import ./lessons { Lesson }
import ./mobile { Mobile }
import ./pieces { Hook }
import ./sky
import ./trials

// How many times the player has hung a piece or a copy on a hook.
pub var times_hung = 0

pub fn open(chosen: Lesson) {
  hand.put_down()
  history.turn_to(chosen)
  sky.turn_to(chosen)
}

pub fn hang_on(hook: Hook) {
  pickup = hand.pickup else return
  hand.put_down()

  // A beam that takes over a hook also takes the position of the piece that was on it.
  at = sky.mobile.piece_on(hook) else sky.mobile.pieces.size
  change_to(pickup.hung_on(sky.mobile, hook) catch _ { return hand.refuse(pickup) })
  hand.select(at)
  @times_hung += 1
}

pub fn take_down() {
  at = hand.selected else return
  replace_with(without_piece(sky.mobile, at))
}

pub fn replace_with(take other: Mobile) {
  hand.put_down()
  change_to(other)
}

// Makes one step that can be undone.
pub fn change_to(take changed: Mobile) {
  trials.keep()
  before = sky.mobile
  sky.show(changed)
  history.record(before)
}

pub fn undo() {
  hand.put_down()
  history.undo()
}

pub fn redo() {
  hand.put_down()
  history.redo()
}
