import ./lessons { Lesson }
import ./monasteries { drawn_monastery }

// The margins are wider than most swings, so a room has to keep out of them too.
fn expect_all_in_picture(day: Day) {
  camera = Camera.framing(day)
  for scene in day.scenes {
    for at, spot in scene.pose.spots {
      kind = day.mobile.pieces[at].kind
      expect camera.left + side_margin - 0.5 < F64(spot.x - kind.width / 2)
      expect F64(spot.x + kind.width / 2) < camera.left + camera.width - side_margin + 0.5
      expect F64(spot.y + kind.height) < camera.top + camera.height - bottom_margin + 0.5
    }
  }
}

test "every room stays in the picture all day" (lesson: Lesson) {
  expect_all_in_picture(Day(lesson.solution() else lesson.start()))
}

test "so does every room of a monastery of any shape" (seed: Int) {
  set_time_limit(120s)
  expect_all_in_picture(Day(drawn_monastery(seed)))
}
