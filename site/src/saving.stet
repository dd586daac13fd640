// Keeping the player's progress in the browser, where all its tabs share it.
import storage
import ./lessons { Lesson }
import ./mobile { Mobile }
import ./progress { Progress }

pub helper saved_work(on.outside_change) {
  live slot = storage.slot("hanging-monastery", Progress {}, on.outside_change: on.outside_change())

  pub live progress = @slot.value

  pub fn set_latest(lesson: Lesson) { @slot.change(it => it.latest = lesson) }

  pub fn record(lesson: Lesson, mobile: Mobile, passes: Bool) {
    @slot.change(it => it.record(lesson, mobile, passes))
  }

  pub fn receive(sent: Mobile, passes: Bool) { @slot.change(it => it.receive(sent, passes)) }
}
