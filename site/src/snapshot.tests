import ./camera { Camera }
import ./lessons { Lesson }
import ./monasteries { drawn_monastery, from_link, wild_monastery }
import ./pieces { Kind, Piece }
import ./report { Report }
import ./hours { Office }
import ./troubles { troubles_of }

test "between two minutes, a resident is part of the way through their stride" {
  // The first resident starts at x = -524, and walks east at 50 cm a minute.
  day = Day(Lesson.branch.start())
  expect [0.0, 0.2, 1.0].map(time => Snapshot(day, time, []).figures[0].feet.x)
    == [-524, -514, -474]
}

test "between two minutes, a beam is part of the way through its swing" {
  // When the first resident's weight reaches the garden, the beam's rest moves from 4 to 40.
  day = Day(Lesson.branch.start())
  expect [6.0, 6.25, 7.0].map(time => Snapshot(day, time, []).pose.leans[0]) == [4, 7, 16]
}

// The proofs don't rule out a panic, so this works out all that the page would.
fn expect_can_be_shown(mobile: Mobile) {
  day = Day(mobile)
  expect Report(day).diaries.size == mobile.beds() and Camera.framing(day).width > 0.0
  for minute in 0..=day_length by 10 {
    snapshot = Snapshot(day, min(F64(minute) + 0.5, F64(day_length)), [])
    expect snapshot.figures.size == mobile.beds()
    expect (snapshot.loads.first() else 0) == mobile.burden()
  }
}

test "any monastery can be shown all day" (steps: List<(Piece, u8)>, seed: Int) {
  set_time_limit(120s)
  expect_can_be_shown(wild_monastery(steps))
  expect_can_be_shown(drawn_monastery(seed))
}

test "the longest chain that a link can hold can be shown all day" {
  set_time_limit(120s)
  kind: Kind = each(:beam, :cell, :stone)
  var pieces = List<Piece>()
  for at in 0..Lesson.visit.lift / kind.burden() {
    piece = Piece { kind, hook: :kite, rope: 2000, span: 3600, knot: 10 }
    pieces.push(
      if at == 0 {
        piece
      } else if kind == :beam {
        Piece { ..piece, hook: :right(at - 1) }
      } else {
        Piece { ..piece, hook: :under(at - 1) }
      }
    )
  }

  expect_can_be_shown(Mobile.of(Lesson.visit.lift, pieces))
}

// The bridge holds the mobile until 07:11, when the second resident steps off and it parts.
test "a bridge isn't drawn parting under someone who has almost crossed it" {
  mobile = from_link("beam.kite.200.880.55_cell.left0.600_garden.right0.640")
  snapshot = Snapshot(Day(mobile), 10.4, [])
  [bridge] = snapshot.bridges else panic("there should be one bridge")
  expect bridge.west.x < snapshot.figures[1].feet.x < bridge.east.x
  expect bridge.east.y - bridge.west.y <= 60
}

// The garden is far to the west of the cell, and the refectory is far to the east.
test "a missing bridge leads toward the room that's wanted, up to the closing bell" {
  day = Day(
    from_link(
      "beam.kite.200.3000.67_garden.left0.600_beam.right0.200.1500.60_cell.left2.400_"
        + "refectory.right2.400"
    )
  )

  for (time, rooms) in [(200.0, (1, 3)), (540.5, (1, 3)), (541.0, (3, 4)), (780.0, (3, 4))] {
    misses = Snapshot(day, time, []).misses
    expect misses.map(way => (way.link.west.room, way.link.east.room)) == [rooms]
  }

  expect Snapshot(day, each(0.0, 781.0), []).misses == []
}

test "at each closing bell, the picture has the missing bridges that the troubles name" (
  seed: Int,
) {
  day = Day(drawn_monastery(seed))
  for office in Office.all {
    if not day.mobile.has(office.room) { continue }
    named = troubles_of(day, [:attend(office)]).filter_map(trouble => trouble.reason.link())
    drawn = Snapshot(day, F64(office.ends), []).misses.map(way => way.link)
    expect Set.of(drawn) == Set.of(named) and drawn.size == named.size
  }
}
