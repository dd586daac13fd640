// The sky on show, with its monastery and that monastery's day.
import ./day { Day }
import ./lessons { Lesson }
import ./mobile { Mobile }
import ./report { Report }
import ./saving

pub var lesson = saving.progress.latest
pub var mobile = saving.progress.mobile_for(@lesson)

// Whatever the player does, the kite on show is the lesson's own.
tested claim @mobile.lift == @lesson.lift

pub live day = Day(@mobile)
pub live report = Report(@day)
pub live is_passed = @lesson.is_passed(@report)

pub fn turn_to(chosen: Lesson) {
  @lesson = chosen
  @mobile = saving.progress.mobile_for(chosen)
  saving.set_latest(chosen)
}

// This neither saves the monastery nor makes a step of Undo. `workshop.change_to` does both.
pub fn show(take changed: Mobile) {
  if changed != @mobile { @mobile = changed }
}

pub fn save() { saving.record(@lesson, @mobile, @is_passed) }
