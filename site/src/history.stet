// Undo and Redo, which each sky keeps for itself. Every step, forward or back, is saved.
import extra/undo
import ./lessons { Lesson }
import ./mobile { Mobile }
import ./sky

var steps = undo.History<Mobile>.new()

// The steps of each other sky that the player has been to, with the monastery that they lead to.
data SetAside { mobile: Mobile, steps: undo.History<Mobile> }

var set_aside = Map<Lesson, SetAside>()

pub live can_undo = @steps.can_undo()
pub live can_redo = @steps.can_redo()

// Makes one step from this monastery to the one on show, if they differ.
pub fn record(take before: Mobile) {
  if before == sky.mobile { return }
  @steps.record(before)
  sky.save()
}

pub fn undo() {
  var mobile = sky.mobile
  if @steps.undo(edit mobile) { arrive_at(mobile) }
}

pub fn redo() {
  var mobile = sky.mobile
  if @steps.redo(edit mobile) { arrive_at(mobile) }
}

fn arrive_at(take mobile: Mobile) {
  sky.show(mobile)
  sky.save()
}

// This is called while the sky that's being left is still on show.
pub fn turn_to(chosen: Lesson) {
  @set_aside[sky.lesson] = SetAside { mobile: sky.mobile, steps: @steps }
  @steps = @set_aside.swap_remove(chosen)?.steps else undo.History<Mobile>.new()
}

pub fn forget_sky_on_show() { @steps.clear() }

// Each other sky keeps its steps only if they still lead to the monastery that's saved for it.
pub fn forget_changed_skies() {
  @set_aside.retain((lesson, left) => left.mobile == sky.progress.mobile_for(lesson))
}
