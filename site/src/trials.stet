// A trial is a change that's still being made, by a drag or by a slider. Its owner shows each value
// with `sky.show`, and the whole trial is then either kept as one step of Undo, or dropped.
import ./drags { Axis, Drag }
import ./history
import ./mobile { Mobile }
import ./pieces { Setting }
import ./sky

// A drag is kept only here, so whatever ends its trial ends the drag too.
pub type Owner = drag(Drag) | slider(Setting)

pub data Trial { before: Mobile, owner: Owner }

pub var current: Trial? = none

pub live is_open = @current is not none

// There's one trial at a time, so this keeps any other first.
pub fn begin(owner: Owner) {
  keep()
  @current = Trial { before: sky.mobile, owner }
}

// The drag that owns the trial has chosen its axis.
pub fn lock_axis(axis: Axis) {
  if edit @current is some(Trial { owner: :drag(drag), .. }) { drag.axis = axis }
}

pub fn keep() { history.record(@current.take()?.before else return) }

pub fn drop() { sky.show(@current.take()?.before else return) }
