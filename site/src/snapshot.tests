import ./lessons { Lesson }

test "between two minutes, a resident is part of the way through their stride" {
  // The first resident starts at x = -524, and walks east at 50 cm a minute.
  day = Day(Lesson.branch.start())
  expect [0.0, 0.2, 1.0].map(time => Snapshot(day, time, []).figures[0].feet.x)
    == [-524, -514, -474]
}

test "between two minutes, a beam is part of the way through its swing" {
  // When the first resident's weight reaches the garden, the beam's rest moves from 4 to 40.
  day = Day(Lesson.branch.start())
  expect [6.0, 6.25, 7.0].map(time => Snapshot(day, time, []).pose.leans[0]) == [4, 7, 16]
}
