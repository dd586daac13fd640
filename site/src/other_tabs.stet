// Keeping up with what the browser's other tabs save.
import ./hand
import ./history
import ./sky
import ./trials

// Undo would erase what the other tab did, so each sky that it changed loses its history.
pub fn follow() {
  history.forget_changed_skies()
  theirs = sky.progress.mobile_for(sky.lesson)
  if theirs == (trials.current?.before else sky.mobile) { return }
  trials.drop()
  hand.put_down()
  sky.show(theirs)
  history.forget_sky_on_show()
}
