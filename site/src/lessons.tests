import ./day { Day }
import ./hours { day_length }

test "a lesson starts unsolved, and its solution passes" {
  lesson: Lesson = each(:first_bridge, :level_beam, :branch, :bell_tower, :tide, :full_house)
  solution = lesson.solution() else panic("it has no solution")
  expect not lesson.is_passed(Report(Day(lesson.start())))
  expect lesson.is_passed(Report(Day(solution)))
}

test "the old house is in perfect harmony, and ends its day as it began" {
  day = Day(Lesson.old_house.start())
  expect Lesson.old_house.is_passed(Report(day)) and Report(day).harmony() == 100
  expect day.scenes[day_length] == day.scenes[0]
}

test "an empty sky passes nothing" {
  expect not Lesson.open_sky.is_passed(Report(Day(Lesson.open_sky.start())))
}
