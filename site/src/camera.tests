import ./lessons { Lesson }

test "every room stays in the picture all day" (lesson: Lesson) {
  day = Day(lesson.solution() else lesson.start())
  camera = Camera.framing(day)
  for scene in day.scenes {
    for at, spot in scene.pose.spots {
      kind = day.mobile.pieces[at].kind
      expect camera.left < F64(spot.x - kind.width / 2)
      expect F64(spot.x + kind.width / 2) < camera.left + camera.width
      expect F64(spot.y + kind.height) < camera.top + camera.height
    }
  }
}
