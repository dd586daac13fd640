import ./pieces { Piece }

fn cell_and_garden(garden_rope: Int, span: Int = 800) -> Report {
  Report(Day(Mobile.of(2000, [
    Piece { kind: :beam, hook: :kite, span, knot: 55 },
    Piece { kind: :cell, hook: :left(0), rope: 400 },
    Piece { kind: :garden, hook: :right(0), rope: garden_rope },
  ])))
}

test "a garden that's in reach keeps two offices of the four" {
  report = cell_and_garden(370)
  expect report.attendance == [2, 0, 0, 2] and report.harmony() == 50

  // With both in the garden its end bears 1,040 of 1,660 kg, which is a lean of 76 in 1,000.
  expect report.steepest_degrees == 4.4
  expect report.diaries[0].map(stretch => stretch.state)
    == [Activity.settled(:cell), :walking, :settled(:garden), :walking, :settled(:cell)]
  [bridge] = report.bridges else panic("there should be one bridge")
  expect bridge.stands == [Stretch { from: 0, to: 1440, state: true }]
  expect bridge.crossings.size == 4
}

test "a bridge that parts leaves one resident at each end" {
  report = cell_and_garden(440)
  expect report.attendance == [1, 0, 0, 1] and report.harmony() == 25
  expect report.bridges[0].stands.map(stretch => stretch.state) == [true, false]
  expect report.bridges[0].crossings.size == 1
  expect report.diaries[1].last()?.state == Activity.waiting
}

test "rooms knock only if they overlap" {
  expect cell_and_garden(400, span: 470).knocking == Set.of([1, 2])
  expect cell_and_garden(400, span: 490).knocking.is_empty()
  expect cell_and_garden(800, span: 470).knocking.is_empty()
}

expect Report(Day(Mobile(0))).harmony() == 0

test "a night in someone else's cell isn't a night at home" {
  mobile =
    Mobile.of(2000, [Piece { kind: :cell, hook: :kite }, Piece { kind: :cell, hook: :under(0) }])
  expect is_attending(mobile, Resident { home: 1, place: :inside(1, Point {}) }, :sleep)
  expect not is_attending(mobile, Resident { home: 1, place: :inside(0, Point {}) }, :sleep)
}
