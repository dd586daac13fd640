// What the player can do to the monastery on show.
import widgets/dialog
import ./changes { without_piece }
import ./hand
import ./history
import ./lessons { Lesson }
import ./mobile { Mobile }
import ./pieces { Hook }
import ./sky
import ./trials

// How many times the player has hung a piece or a copy on a hook.
pub var times_hung = 0

live start = sky.progress.start_of(sky.lesson)

pub fn open(chosen: Lesson) {
  hand.put_down()
  history.turn_to(chosen)
  sky.turn_to(chosen)
}

pub fn hang_on(hook: Hook) {
  pickup = hand.pickup else return
  hand.put_down()

  // A beam that takes over a hook also takes the position of the piece that was on it.
  at = sky.mobile.piece_on(hook) else sky.mobile.pieces.size
  change_to(pickup.hung_on(sky.mobile, hook) catch _ { return hand.refuse(pickup) })
  hand.select(at)
  @times_hung += 1
}

pub fn take_down() {
  at = hand.selected else return
  replace_with(without_piece(sky.mobile, at))
}

pub action start_over() {
  skip if running

  if sky.mobile == @start or await agrees_to("Replace this monastery, and start over?") {
    replace_with(@start)
  }
}

pub action offer_solution(take solution: Mobile) {
  skip if running

  if await may_hang(solution, "a solution") { replace_with(solution) }
}

// A friend's monastery gets a sky of its own, so that it replaces no lesson's work.
pub action offer_link(take sent: Mobile) {
  skip if running

  open(:visit)
  if not await may_hang(sent, "the one in the link") { return }
  replace_with(sent)
  sky.save_as_sent(sent)
}

// The player is asked if there's anything to lose. An earlier link's monastery counts even if they
// haven't changed it, so this looks at the lesson's own start, which for a friend's sky is empty.
fn may_hang(other: Mobile, name: Str) -> Bool {
  has_nothing_to_lose = sky.mobile == sky.lesson.start() or sky.mobile == other
  has_nothing_to_lose or await agrees_to("Replace this monastery with {name}?")
}

fn agrees_to(question: Str) -> Bool {
  await dialog.confirm(
    question,
    detail: "Undo can bring it back, but not once this page is reloaded or closed, or another tab "
      + "changes this sky.",
    accept: "Replace it",
    decline: "Keep it",
    is_destructive: true,
  )
}

fn replace_with(take other: Mobile) {
  hand.put_down()
  change_to(other)
}

// Makes one step that can be undone.
pub fn change_to(take changed: Mobile) {
  trials.keep()
  before = sky.mobile
  sky.show(changed)
  history.record(before)
}

pub fn undo() {
  hand.put_down()
  history.undo()
}

pub fn redo() {
  hand.put_down()
  history.redo()
}
