import ./lessons { Lesson }

test "between two minutes, a resident is part of the way through their stride" {
  // The first resident starts at x = -524, and walks east at 50 cm a minute.
  day = Day(Lesson.branch.start())
  expect [0.0, 0.2, 1.0].map(time => Snapshot(day, time, []).figures[0].feet.x)
    == [-524, -514, -474]
}
