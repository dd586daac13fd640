// What's kept in the browser between visits.
import json { Json }
import ./lessons { Lesson }
import ./mobile { Mobile }
import ./plans { mobile_from, plan_of }

data Draft { lesson: Lesson, plan: Text, is_passed: Bool = false }

// `sent` is the plan in the last link that the player took. Until there's been one, it's empty.
pub data Progress { latest: Lesson = :old_house, drafts: List<Draft> = [], sent: Text = "" }
pub Progress is Json

// What "Start over" goes back to.
pub fn Progress.start_of(self, lesson: Lesson) -> Mobile {
  claim result.lift == lesson.lift

  if lesson != :visit { return lesson.start() }
  mobile_from(@sent, lesson.lift) else lesson.start()
}

// A saved plan is hung afresh, so one that has been tampered with can't break a rule.
pub fn Progress.mobile_for(self, lesson: Lesson) -> Mobile {
  claim result.lift == lesson.lift

  draft = @drafts.first_where(draft => draft.lesson == lesson) else return @start_of(lesson)
  mobile_from(draft.plan, lesson.lift) else @start_of(lesson)
}

// A friend's monastery is offered only once there has been one.
pub fn Progress.lessons(self) -> List<Lesson> {
  has_visited = @latest == :visit or @drafts.any(draft => draft.lesson == :visit)
  Lesson.all.filter(lesson => lesson != :visit or has_visited)
}

pub fn Progress.has_passed(self, lesson: Lesson) -> Bool {
  @drafts.any(draft => draft.lesson == lesson and draft.is_passed)
}

// A lesson that has been passed stays passed, whatever is done to its monastery afterward.
pub fn Progress.record(edit self, lesson: Lesson, mobile: Mobile, passes: Bool) {
  // Saving one lesson's work leaves every other's as it was.
  claim every draft: Draft {
    if draft.lesson != lesson { @drafts.has(draft) == (old @drafts).has(draft) }
  }

  claim @has_passed(lesson) == (passes or old @has_passed(lesson))

  // No change to a friend's monastery alters what was sent.
  claim @sent == old @sent

  is_passed = passes or @has_passed(lesson)
  @drafts.retain(draft => draft.lesson != lesson)
  @drafts.push(Draft { lesson, plan: plan_of(mobile), is_passed })
}

// Records that the player took the monastery in a link. Its sky begins afresh, without the mark
// that an earlier monastery earned.
pub fn Progress.receive(edit self, mobile: Mobile, passes: Bool) {
  claim @has_passed(:visit) == passes
  claim every draft: Draft {
    if draft.lesson != :visit { @drafts.has(draft) == (old @drafts).has(draft) }
  }

  @sent = plan_of(mobile)
  @drafts.retain(draft => draft.lesson != :visit)
  @record(:visit, mobile, passes)
}
