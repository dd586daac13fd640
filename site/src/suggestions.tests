import ./changes { with_piece }
import ./hours { Office }
import ./lessons { Lesson }
import ./monasteries { drawn_monastery, from_link }
import ./pieces { Piece, new_piece }

fn best_for(mobile: Mobile, lesson: Lesson) -> Suggestion? {
  var search = Search(mobile, lesson.goals())
  for _ in 0..search.progress().1 { search.try_next() }
  search.best
}

fn suggested(mobile: Mobile, lesson: Lesson) -> Suggestion {
  best_for(mobile, lesson) else panic("a change should help")
}

test "The Tide needs only a shorter rope for its tower" {
  found = suggested(Lesson.tide.start(), :tide)
  expect found.change == Change { at: 5, setting: :rope, from: 600, to: 580 }
  expect found.harmony == 100 and found.gained.size == 5
}

test "of two changes that do as well in as many steps, the earlier piece's wins" {
  mobile = with_piece(Lesson.first_bridge.start(), new_piece(:garden, :right(0)))
  found = suggested(mobile, :first_bridge)
  expect found.change == Change { at: 1, setting: :rope, from: 400, to: 260 }
  expect found.harmony == 50 and found.gained == [Goal.attend(:tending)]
  goals = Lesson.first_bridge.goals()
  expect outcome_of(with_setting(mobile, 2, :rope, 340), goals).rank()
    == outcome_of(found.changed, goals).rank()
}

test "a smaller lean helps, and suggestions can run out before a lesson is passed" {
  first = suggested(Lesson.level_beam.start(), :level_beam)
  expect first.change == Change { at: 0, setting: :knot, from: 35, to: 45 }
  expect first.harmony == 50 and first.gained == [Goal.attend(:supper), :attend(:sleep)]
  second = suggested(first.changed, :level_beam)
  expect second.change == Change { at: 0, setting: :knot, from: 45, to: 48 }
  expect second.harmony == 50 and second.gained == []
  expect [first, second].map(it => Report(Day(it.changed)).steepest_degrees) == [12.5, 10.7]
  expect best_for(second.changed, :level_beam) is none
}

test "a change that would lose a goal doesn't help" {
  mobile = from_link("beam.kite.100.780.48_cell.left0.160_garden.right0.210")
  expect best_for(mobile, :visit) is none
  tempting = Report(Day(with_setting(mobile, 1, :rope, 270)))
  expect tempting.attending(:tending) == 2 and tempting.steepest_degrees == 8.4
}

test "a change can gain a goal and leave the harmony as it is" {
  mobile = from_link(
    "beam.kite.200.700.63_cell.left0.500_beam.right0.100.450.74_stone.left2.610_garden.right2.380"
  )

  found = suggested(mobile, :visit)
  expect found.change == Change { at: 3, setting: :rope, from: 610, to: 740 }
  expect found.harmony == 50 and found.gained == [Goal.keep_clear]
}

test "nothing helps rooms that are far apart, or an empty sky" {
  plan = each("beam.kite.200.1500.55_cell.left0.400_garden.right0.900", "")
  expect best_for(from_link(plan), :visit) is none
}

// What follows is a plain model. It goes through every value that a setting can have, and gives
// each change with its number of steps.
fn model_changes(mobile: Mobile) -> List<(Change, Int)> {
  var found = List<(Change, Int)>()
  for at, piece in mobile.pieces {
    for (setting, from, low, high, step, reach) in [
      (Setting.rope, Int(piece.rope), 100, 2000, 10, 200),
      (Setting.span, Int(piece.span), 400, 3600, 10, 200),
      (Setting.knot, Int(piece.knot), 10, 90, 1, 10),
    ] {
      if piece.kind != :beam and setting != :rope { continue }
      for to in low..=high {
        distance = (to - from).abs()
        if 0 < distance <= reach and distance % step == 0 {
          found.push((Change { at, setting, from, to }, distance / step))
        }
      }
    }
  }

  found.sorted_by(((change, steps)) => (steps, change.at, Int(change.setting), change.to))
}

test "every change within reach is tried once, in the order that ties go" (
  beam: Piece,
  room: Piece,
) {
  mobile = Mobile.of(2000, [
    Piece { ..beam, kind: :beam, hook: :kite },
    Piece { ..room, kind: :cell, hook: :left(0) },
  ])

  expect changes_to_try(mobile) == model_changes(mobile).map(it => it.0)
}

fn model_rank(report: Report, goals: [Goal]) -> (Int, Int, Int) {
  var over = 0
  for goal in goals {
    :lean_within(limit) = goal else continue
    figure = goal.figure(report).replace(".", "").replace("°", "").to_int() else panic("a number")
    if not goal.is_met(report) { over = figure - limit * 10 }
  }

  (goals.count(it => it.is_met(report)), Office.all.sum(it => report.attending(it)), -over)
}

fn model_best(mobile: Mobile, goals: [Goal]) -> Suggestion? {
  present = Report(Day(mobile))
  var helpful = List<(Suggestion, (Int, Int, Int))>()
  for (change, _) in model_changes(mobile) {
    changed = with_setting(mobile, change.at, change.setting, change.to)
    report = Report(Day(changed))
    (rank, to_beat) = (model_rank(report, goals), model_rank(present, goals))
    if rank <= to_beat or rank.1 < to_beat.1 { continue }
    if goals.any(goal => goal.is_met(present) and not goal.is_met(report)) { continue }
    gained = goals.filter(goal => goal.is_met(report) and not goal.is_met(present))
    (harmony, lean) = (report.harmony(), report.steepest_degrees)
    helpful.push((Suggestion { change, changed, harmony, lean, gained }, rank))
  }

  top = try helpful.map(it => it.1).max()
  helpful.first_where(it => it.1 == top)?.0
}

// A search plays hundreds of days, so these are the first few small monasteries that are drawn.
test "the suggestion is the model's, under the goals of several skies" {
  set_time_limit(300s)
  lesson: Lesson = each(:first_bridge, :level_beam, :tide)
  small = List.filled_by(100, drawn_monastery).filter(mobile => mobile.pieces.size <= 8)
  var helped = 0
  for mobile in small[..20] {
    found = best_for(mobile, lesson)
    expect found == model_best(mobile, lesson.goals())
    if found is not none { helped += 1 }
  }

  expect helped > 0
}
