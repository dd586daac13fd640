// The monastery that's being built, and what the player can do to it.
import extra/undo
import widgets/toasts
import ./changes { with_piece }
import ./day { Day }
import ./lessons { Lesson }
import ./mobile { Mobile }
import ./names { refusal_text }
import ./pieces { Hook, Kind, new_piece }
import ./report { Report }

pub var lesson = Lesson.old_house
pub var mobile = Lesson.old_house.start()
var history = undo.History<Mobile>.new()

// The kind of piece that has been picked from the tray, and is waiting for a hook.
pub var in_hand: Kind? = none

pub live day = Day(@mobile)
pub live report = Report(@day)
pub live is_passed = @lesson.is_passed(@report)
pub live can_undo = @history.can_undo()
pub live can_redo = @history.can_redo()

pub fn open(chosen: Lesson) {
  @lesson = chosen
  @mobile = chosen.start()
  @history.clear()
  put_down()
}

pub fn put_down() { @in_hand = none }

// Picking the same kind again puts it back.
pub fn pick(kind: Kind) {
  was_in_hand = @in_hand == kind
  put_down()
  if was_in_hand { return }
  if kind.burden() > @mobile.spare_lift() { refuse(kind) } else { @in_hand = kind }
}

fn refuse(kind: Kind) { toasts.show(refusal_text(@mobile, kind)) }

pub fn hang_on(hook: Hook) {
  kind = @in_hand else return
  put_down()
  change_to(with_piece(@mobile, new_piece(kind, hook)) catch _ { return refuse(kind) })
}

// Makes one step that can be undone.
fn change_to(take changed: Mobile) {
  if changed == @mobile { return }
  @history.record(@mobile)
  @mobile = changed
}

pub fn undo() {
  put_down()
  @history.undo(edit @mobile)
}

pub fn redo() {
  put_down()
  @history.redo(edit @mobile)
}

// Replaces the whole monastery, as one step.
pub fn replace_with(take other: Mobile) {
  put_down()
  change_to(other)
}
