import ./changes { with_piece, with_setting }
import ./pieces { Piece }
import ./day { Day }
import ./hours { day_length }

test "a lesson starts unsolved, and its solution passes" {
  lesson: Lesson = each(:first_bridge, :level_beam, :branch, :bell_tower, :tide, :full_house)
  solution = lesson.solution() else panic("it has no solution")
  expect not lesson.is_passed(Report(Day(lesson.start())))
  expect lesson.is_passed(Report(Day(solution)))
}

test "the old house is in perfect harmony, and ends its day as it began" {
  day = Day(Lesson.old_house.start())
  expect Lesson.old_house.is_passed(Report(day)) and Report(day).harmony() == 100
  expect day.scenes[day_length] == day.scenes[0]
}

test "an empty sky passes nothing" {
  expect not Lesson.open_sky.is_passed(Report(Day(Lesson.open_sky.start())))
}

// A lesson's words name one thing to do, so that has to be enough.
test "the bell tower's lesson is passed by hanging a tower and setting its rope" {
  tower = Piece { kind: :tower, hook: :right(1), rope: 10 * each(26..=31) }
  expect Lesson.bell_tower.is_passed(Report(Day(with_piece(Lesson.bell_tower.start(), tower))))
}

test "the branch's lesson is passed with a beam on the garden's hook" {
  var mobile = with_piece(Lesson.branch.start(), Piece { kind: :beam, hook: :right(0), knot: 54 })
  mobile = with_piece(mobile, Piece { kind: :refectory, hook: :right(2), rope: 360 })
  mobile = with_setting(with_setting(mobile, 0, :span, 1150), 0, :knot, 74)
  expect Lesson.branch.is_passed(Report(Day(with_setting(mobile, 3, :rope, 380))))
}

test "the tide's bridges all stand at dawn, and raising its tower a little passes it" {
  start = Lesson.tide.start()
  expect Report(Day(start)).bridges.map(bridge => bridge.stands[0].state) == List.filled(5, true)
  expect Lesson.tide.is_passed(Report(Day(with_setting(start, 5, :rope, 10 * each(55..=58)))))
}
