// What the player can do to the monastery on show.
import widgets/dialog
import widgets/toasts
import ./changes { Setting, without_piece }
import ./held { Held }
import ./history
import ./lessons { Lesson }
import ./mobile { Mobile }
import ./names { refusal_text }
import ./pieces { Hook, Kind }
import ./sky

// What's waiting for a hook. A copy names its original by position, so any change puts it back.
pub var in_hand: Held? = none
pub var selected: Int? = none

// A trial is held by the pointer that's dragging a piece, or by a slider.
pub type Holder = pointer(id: Int) | slider(Setting)

// A drag is a trial, which shows each change as it's made, and is then kept as one step or dropped.
pub data Trial { before: Mobile, holder: Holder? = none }

pub var trial: Trial? = none

live start = sky.progress.start_of(sky.lesson)

pub live is_trying = @trial is not none

pub fn open(chosen: Lesson) {
  put_down()
  history.turn_to(chosen)
  sky.turn_to(chosen)
}

// Lets go of whatever is picked, selected or being dragged.
pub fn put_down() {
  keep_trial()
  @in_hand = none
  @selected = none
}

pub fn select(at: Int) {
  put_down()
  @selected = at
}

// A press on the empty sky may be the start of a pan, so a piece in hand stays there.
pub fn select_nothing() {
  if not @is_trying { @selected = none }
}

// Picking the same kind again puts it back.
pub fn pick(kind: Kind) {
  was_in_hand = @in_hand == Held.from_tray(kind)
  put_down()
  if not was_in_hand { pick_up(:from_tray(kind)) }
}

// If the copy is refused, its original stays selected.
pub fn pick_copy() { pick_up(:copy_of(@selected else return)) }

pub fn pick_up(held: Held) {
  if held.burden(sky.mobile) > sky.mobile.spare_lift() { return refuse(held) }
  put_down()
  @in_hand = held
}

fn refuse(held: Held) { toasts.show(refusal_text(sky.mobile, held)) }

pub fn hang_on(hook: Hook) {
  held = @in_hand else return
  put_down()

  // A beam that takes over a hook also takes the position of the piece that was on it.
  at = sky.mobile.piece_on(hook) else sky.mobile.pieces.size
  change_to(held.hung_on(sky.mobile, hook) catch _ { return refuse(held) })
  @selected = at
}

pub fn take_down() {
  at = @selected else return
  replace_with(without_piece(sky.mobile, at))
}

pub action start_over() {
  skip if running

  if sky.mobile == @start or await agrees_to("Replace this monastery, and start over?") {
    replace_with(@start)
  }
}

pub action offer_solution(take solution: Mobile) {
  skip if running

  if await may_hang(solution, "a solution") { replace_with(solution) }
}

// A friend's monastery gets a sky of its own, so that it replaces no lesson's work.
pub action offer_link(take sent: Mobile) {
  skip if running

  open(:visit)
  if not await may_hang(sent, "the one in the link") { return }
  replace_with(sent)
  sky.save_as_sent(sent)
}

// The player is asked if there's anything to lose. An earlier link's monastery counts even if they
// haven't changed it, so this looks at the lesson's own start, which for a friend's sky is empty.
fn may_hang(other: Mobile, name: Str) -> Bool {
  has_nothing_to_lose = sky.mobile == sky.lesson.start() or sky.mobile == other
  has_nothing_to_lose or await agrees_to("Replace this monastery with {name}?")
}

fn agrees_to(question: Str) -> Bool {
  await dialog.confirm(
    question,
    detail: "Undo can bring it back, but not once this page is reloaded or closed, or another tab "
      + "changes this sky.",
    accept: "Replace it",
    decline: "Keep it",
    is_destructive: true,
  )
}

fn replace_with(take other: Mobile) {
  put_down()
  change_to(other)
}

// Makes one step that can be undone.
pub fn change_to(take changed: Mobile) {
  keep_trial()
  try_out(changed)
  keep_trial()
}

pub fn is_held_by(holder: Holder) -> Bool { @trial?.holder == holder }

// Starts a trial, unless this holder has one already.
pub fn hold(holder: Holder) {
  if is_held_by(holder) { return }
  keep_trial()
  @trial = Trial { before: sky.mobile, holder }
}

// A slider loses the focus after the next drag has begun, so a holder ends only its own trial.
pub fn release(holder: Holder) {
  if is_held_by(holder) { keep_trial() }
}

pub fn cancel(holder: Holder) {
  if is_held_by(holder) { drop_trial() }
}

pub fn try_out(take changed: Mobile) {
  if not @is_trying { @trial = Trial { before: sky.mobile } }
  if changed == sky.mobile { return }
  if @in_hand is some(:copy_of(_)) { @in_hand = none }
  sky.show(changed)
}

fn keep_trial() {
  before = @trial?.before else return
  @trial = none
  history.record(before)
}

pub fn drop_trial() {
  sky.show(@trial?.before else return)
  @trial = none
}

pub fn undo() {
  put_down()
  history.undo()
}

pub fn redo() {
  put_down()
  history.redo()
}
