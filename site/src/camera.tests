import ./changes { hooks_for }
import ./lessons { Lesson }
import ./mobile { Mobile }
import ./monasteries { drawn_monastery, from_link, wild_monastery }
import ./pieces { Piece }

// The margins are wider than most swings, so a room has to keep out of them too.
fn expect_all_in_picture(day: Day) {
  camera = Camera.framing(day)
  hooks = hooks_for(day.mobile, :beam)
  for scene in day.scenes {
    for at, spot in scene.pose.spots {
      kind = day.mobile.pieces[at].kind
      expect camera.left + side_margin - 0.5 < F64(spot.x - kind.width / 2)
      expect F64(spot.x + kind.width / 2) < camera.left + camera.width - side_margin + 0.5
      expect F64(spot.y + kind.height) < camera.top + camera.height - bottom_margin + 0.5
    }

    // Every piece is below its hook, and a beam's ends are hooks too.
    for hook in hooks {
      point = scene.pose.hook_point(day.mobile, hook)
      expect camera.left + 100.0 < F64(point.x) < camera.left + camera.width - 100.0
      expect camera.top + 100.0 < F64(point.y) < camera.top + camera.height - 100.0
    }
  }
}

test "every room of a lesson stays in the picture all day" (lesson: Lesson) {
  expect_all_in_picture(Day(lesson.solution() else lesson.start()))
}

test "every room of a monastery of any shape stays in the picture all day" (seed: Int) {
  set_time_limit(120s)
  expect_all_in_picture(Day(drawn_monastery(seed)))
}

test "a piece that's lifted above the kite is in the picture" {
  plan = "beam.kite.100.3600.55_garden.left0.2000_cell.under1.100_beam.right0.100.3600.55_"
    + "stone.left3.100_beam.right3.100.800.50"
  day = Day(from_link(plan, lift: Lesson.branch.lift))
  expect Camera.framing(day).top < F64(day.scenes[0].pose.spots[5].y)
}

test "a lopsided mobile stays in the picture, with long beams close under a small kite" (
  steps: List<(Piece, u8)>,
) {
  set_time_limit(120s)
  wild = wild_monastery(steps.map(step => (Piece { ..step.0, rope: 100, span: 3600 }, step.1)))
  expect_all_in_picture(Day(Mobile.of(wild.burden(), wild.pieces)))
}
