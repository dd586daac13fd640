// The sky on show, with its monastery and that monastery's day.
import ./day { Day }
import ./lessons { Lesson }
import ./mobile { Mobile }
import ./other_tabs
import ./report { Report }
import ./saving { saved_work }

live saved = saved_work(on.outside_change: other_tabs.follow())
pub live progress = @saved.progress

pub var lesson = @progress.latest
pub var mobile = @progress.mobile_for(@lesson)

// Whatever the player does, the kite on show is the lesson's own.
tested claim @mobile.lift == @lesson.lift

pub live day = Day(@mobile)
pub live report = Report(@day)
pub live is_passed = @lesson.is_passed(@report)

pub fn turn_to(chosen: Lesson) {
  @lesson = chosen
  @mobile = @progress.mobile_for(chosen)
  @saved.set_latest(chosen)
}

// This neither saves the monastery nor makes a step of Undo. `workshop.change_to` does both.
pub fn show(take changed: Mobile) {
  if changed != @mobile { @mobile = changed }
}

pub fn save() { @saved.record(@lesson, @mobile, @is_passed) }

// The player has taken this monastery from a link, so it's the one to start over to.
pub fn save_as_sent(sent: Mobile) { @saved.receive(sent, @is_passed) }
