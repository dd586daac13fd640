// The search for the one small change that helps a monastery most.
import ./changes { with_setting }
import ./day { Day }
import ./goals { Goal }
import ./mobile { Mobile }
import ./pieces { Setting }
import ./report { Report }

// A new value for one setting of the piece at this position.
pub data Change { at: Int, setting: Setting, from: Int, to: Int }

const most_length_steps = 20
const most_knot_steps = 10

// They're in the order that ties go: by steps, piece, setting and value.
fn changes_to_try(mobile: Mobile) -> List<Change> {
  var changes = List<Change>()
  for steps in 1..=most_length_steps {
    for at, piece in mobile.pieces {
      for setting in piece.kind.settings() {
        if setting == :knot and steps > most_knot_steps { continue }
        (from, distance) = (setting.of(piece), steps * setting.step)
        for to in [from - distance, from + distance] {
          if setting.least <= to <= setting.most { changes.push(Change { at, setting, from, to }) }
        }
      }
    }
  }

  changes
}

// What a day is ranked by. `excess` is how far the lean's figure is past the sky's limit, in tenths
// of a degree.
data Outcome { met: List<Goal>, offices_kept: Int, excess: Int, harmony: Int, lean: F64 }

spec fn describes(outcome: Outcome, mobile: Mobile, goals: [Goal]) -> Bool {
  report = Report(Day(mobile))
  outcome.harmony == report.harmony()
    and outcome.harmony
      == (if mobile.beds() == 0 { 0 } else { outcome.offices_kept * 100 / (mobile.beds() * 4) })
    and every goal: Goal {
      outcome.met.has(goal) == (goals.has(goal) and goal.is_met(report))
    }
}

fn outcome_of(mobile: Mobile, goals: [Goal]) -> Outcome {
  claim describes(result, mobile, goals)

  report = Report(Day(mobile))
  tenths = (report.steepest_degrees * 10.0).round().to_int_clamped()
  Outcome {
    met: goals.filter(goal => goal.is_met(report)),
    offices_kept: report.attendance.sum(),
    excess: goals.sum(goal => if goal is :lean_within(limit) {
      max(tenths - limit * 10, 0)
    } else {
      0
    }),
    harmony: report.harmony(),
    lean: report.steepest_degrees,
  }
}

fn Outcome.rank(self) -> (Int, Int, Int) { (@met.size, @offices_kept, -@excess) }

fn Outcome.gives_up_nothing(self, present: Outcome) -> Bool {
  @offices_kept >= present.offices_kept and present.met.all(goal => @met.has(goal))
}

// `changed` is the monastery that the change makes, and the figures are that monastery's.
pub data Suggestion { change: Change, changed: Mobile, harmony: Int, lean: F64, gained: List<Goal> }

// The monastery's day has exactly the harmony promised, which is no less than before, and meets
// every goal that was met.
spec fn is_true(suggestion: Suggestion, mobile: Mobile, goals: [Goal]) -> Bool {
  (before, after) = (Report(Day(mobile)), Report(Day(suggestion.changed)))
  suggestion.harmony == after.harmony()
    and after.harmony() >= before.harmony()
    and every goal in goals {
      if goal.is_met(before) { goal.is_met(after) }
    }
}

// A search goes a few changes at a time, so that it can say how far it has got.
pub type Search {
  mobile: Mobile,
  goals: List<Goal>,
  present: Outcome,
  changes: List<Change>,
  tried: Int,
  rank_to_beat: (Int, Int, Int),
  pub readonly best: Suggestion?,
}
  claim describes(@present, @mobile, @goals)
  claim if @best is some(found) { is_true(found, @mobile, @goals) }
  claim if @best is some(found) {
    found.changed == with_setting(@mobile, found.change.at, found.change.setting, found.change.to)
  }

pub fn Search.new(take mobile: Mobile, take goals: List<Goal>) -> Search {
  claim result.mobile == mobile and result.goals == goals

  present = outcome_of(mobile, goals)
  changes = changes_to_try(mobile)
  Search { mobile, goals, present, changes, tried: 0, rank_to_beat: present.rank(), best: none }
}

// How many changes have been tried, and how many there are.
pub fn Search.progress(self) -> (Int, Int) { (@tried, @changes.size) }

pub fn Search.try_next(edit self) {
  claim @mobile == old @mobile and @goals == old @goals

  change = @changes.get(@tried) else return
  changed = with_setting(@mobile, change.at, change.setting, change.to)
  outcome = outcome_of(changed, @goals)
  @tried += 1
  if outcome.rank() > @rank_to_beat and outcome.gives_up_nothing(@present) {
    gained = outcome.met.filter(goal => not @present.met.has(goal))
    @best = Suggestion { change, changed, harmony: outcome.harmony, lean: outcome.lean, gained }
    @rank_to_beat = outcome.rank()
  }
}
