// Keeping the player's progress in the browser, where all its tabs share it.
import storage
import ./lessons { Lesson }
import ./mobile { Mobile }
import ./other_tabs
import ./progress { Progress }

live slot = storage.slot("hanging-monastery", Progress {}, on.outside_change: other_tabs.follow())

pub live progress = @slot.value

pub fn set_latest(lesson: Lesson) { @slot.change(it => it.latest = lesson) }

pub fn record(lesson: Lesson, mobile: Mobile, passes: Bool) {
  @slot.change(it => it.record(lesson, mobile, passes))
}

pub fn receive(sent: Mobile, passes: Bool) { @slot.change(it => it.receive(sent, passes)) }
