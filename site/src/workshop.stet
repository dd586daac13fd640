// What the player can do to the monastery on show.
import widgets/dialog
import widgets/toasts
import ./changes { without_piece }
import ./held { Held }
import ./history
import ./lessons { Lesson }
import ./mobile { Mobile }
import ./names { refusal_text }
import ./pieces { Hook, Kind }
import ./sky
import ./trials

// What's waiting for a hook. A copy names its original by position, so any change puts it back.
pub var in_hand: Held? = none
pub var selected: Int? = none

live start = sky.progress.start_of(sky.lesson)

pub fn open(chosen: Lesson) {
  put_down()
  history.turn_to(chosen)
  sky.turn_to(chosen)
}

// Lets go of whatever is picked, selected or being dragged.
pub fn put_down() {
  trials.keep()
  @in_hand = none
  @selected = none
}

pub fn select(at: Int) {
  put_down()
  @selected = at
}

// A press on the empty sky may be the start of a pan, so a piece in hand stays there.
pub fn select_nothing() {
  if not trials.is_open { @selected = none }
}

// Picking the same kind again puts it back.
pub fn pick(kind: Kind) {
  was_in_hand = @in_hand == Held.from_tray(kind)
  put_down()
  if not was_in_hand { pick_up(:from_tray(kind)) }
}

// If the copy is refused, its original stays selected.
pub fn pick_copy() { pick_up(:copy_of(@selected else return)) }

pub fn pick_up(held: Held) {
  if held.burden(sky.mobile) > sky.mobile.spare_lift() { return refuse(held) }
  put_down()
  @in_hand = held
}

fn refuse(held: Held) { toasts.show(refusal_text(sky.mobile, held)) }

pub fn hang_on(hook: Hook) {
  held = @in_hand else return
  put_down()

  // A beam that takes over a hook also takes the position of the piece that was on it.
  at = sky.mobile.piece_on(hook) else sky.mobile.pieces.size
  change_to(held.hung_on(sky.mobile, hook) catch _ { return refuse(held) })
  @selected = at
}

pub fn take_down() {
  at = @selected else return
  replace_with(without_piece(sky.mobile, at))
}

pub action start_over() {
  skip if running

  if sky.mobile == @start or await agrees_to("Replace this monastery, and start over?") {
    replace_with(@start)
  }
}

pub action offer_solution(take solution: Mobile) {
  skip if running

  if await may_hang(solution, "a solution") { replace_with(solution) }
}

// A friend's monastery gets a sky of its own, so that it replaces no lesson's work.
pub action offer_link(take sent: Mobile) {
  skip if running

  open(:visit)
  if not await may_hang(sent, "the one in the link") { return }
  replace_with(sent)
  sky.save_as_sent(sent)
}

// The player is asked if there's anything to lose. An earlier link's monastery counts even if they
// haven't changed it, so this looks at the lesson's own start, which for a friend's sky is empty.
fn may_hang(other: Mobile, name: Str) -> Bool {
  has_nothing_to_lose = sky.mobile == sky.lesson.start() or sky.mobile == other
  has_nothing_to_lose or await agrees_to("Replace this monastery with {name}?")
}

fn agrees_to(question: Str) -> Bool {
  await dialog.confirm(
    question,
    detail: "Undo can bring it back, but not once this page is reloaded or closed, or another tab "
      + "changes this sky.",
    accept: "Replace it",
    decline: "Keep it",
    is_destructive: true,
  )
}

fn replace_with(take other: Mobile) {
  put_down()
  change_to(other)
}

// Makes one step that can be undone.
pub fn change_to(take changed: Mobile) {
  trials.keep()
  before = sky.mobile
  if changed != before and @in_hand is some(:copy_of(_)) { @in_hand = none }
  sky.show(changed)
  history.record(before)
}

pub fn undo() {
  put_down()
  history.undo()
}

pub fn redo() {
  put_down()
  history.redo()
}
