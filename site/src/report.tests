import ./bridges { Floor }
import ./monasteries { drawn_monastery, from_link, report_for, with_stone_near_a_bridge }
import ./pieces { Piece }

fn cell_and_garden(garden_rope: Int, span: Int = 800) -> Report {
  Report(Day(Mobile.of(2000, [
    Piece { kind: :beam, hook: :kite, span, knot: 55 },
    Piece { kind: :cell, hook: :left(0), rope: 400 },
    Piece { kind: :garden, hook: :right(0), rope: garden_rope },
  ])))
}

test "a garden that's in reach keeps two offices of the four" {
  report = cell_and_garden(370)
  expect report.attendance == [2, 0, 0, 2] and report.harmony() == 50

  // With both in the garden its end bears 1,040 of 1,660 kg, which is a lean of 76 in 1,000.
  expect report.steepest_degrees == 4.4
  expect report.diaries[0].map(stretch => stretch.state)
    == [Activity.settled(:cell), :walking, :settled(:garden), :walking, :settled(:cell)]
  [bridge] = report.bridges else panic("there should be one bridge")
  expect bridge.stands == [Stretch { from: 0, to: 1440, state: true }]
  expect bridge.crossings.size == 4
}

test "a bridge that parts leaves one resident at each end" {
  report = cell_and_garden(440)
  expect report.attendance == [1, 0, 0, 1] and report.harmony() == 25
  expect report.bridges[0].stands.map(stretch => stretch.state) == [true, false]
  expect report.bridges[0].crossings.size == 1
  expect report.diaries[1].last()?.state == Activity.waiting
}

test "rooms knock only if they overlap" {
  expect cell_and_garden(400, span: 470).knocking == Set.of([1, 2])
  expect cell_and_garden(400, span: 490).knocking.is_empty()
  expect cell_and_garden(800, span: 470).knocking.is_empty()
}

expect Report(Day(Mobile(0))).harmony() == 0

test "a night in someone else's cell isn't a night at home" {
  mobile =
    Mobile.of(2000, [Piece { kind: :cell, hook: :kite }, Piece { kind: :cell, hook: :under(0) }])
  expect is_attending(mobile, Resident { home: 1, place: :inside(1, Point {}) }, :sleep)
  expect not is_attending(mobile, Resident { home: 1, place: :inside(0, Point {}) }, :sleep)
}

test "a lean to the left counts as much as one to the right" {
  // A cell and its residents pull on the left end alone. With the beam, that's 20 of 760 kg on the
  // right, and a lean of 473 in 1,000.
  expect report_for("beam.kite.200.800.50_cell.left0.200").steepest_degrees == 28.2
}

test "rooms are marked if they knock at any minute, and not just at dawn" {
  // The stone hangs 9 cm below the garden, which sinks by 26 cm as the residents walk in.
  plan =
    "beam.kite.200.400.16_beam.left0.200.800.55_cell.left1.400_garden.right1.370_stone.right0.960"
  day = Day(from_link(plan))
  expect knocking_pieces(day.mobile, day.scenes[0].pose.spots) == []
  expect Report(day).knocking == Set.of([3, 4])
}

// Which pieces knock, if a stone's top is this far below the top of a tower that it overlaps
// across.
fn stone_beside_tower(drop: Int) -> List<Int> {
  mobile = from_link("beam.kite.200.400.50_tower.left0.200_stone.right0.200")
  knocking_pieces(mobile, [Point {}, Point {}, Point { x: 279, y: drop }])
}

test "a stone knocks against the whole height of a tower, and no more" {
  expect stone_beside_tower(each(-169, 0, 939)) == [1, 2]
  expect stone_beside_tower(each(-170, 940)) == []
}

fn stone_between_doorways(rope: Int) -> Text {
  "beam.kite.200.700.63_cell.left0.500_beam.right0.100.450.74_stone.left2.{rope}_garden.right2.380"
}

test "a stone knocks if it's in a walkway at any minute, and the bridge's rooms don't" {
  expect report_for(stone_between_doorways(each(350, 800))).knocking.is_empty()
  expect report_for(stone_between_doorways(each(400, 610))).knocking == Set.of([3])

  // At 400, it only dips into the walkway once the residents cross.
  day = Day(from_link(stone_between_doorways(400)))
  [bridge] = Report(day).bridges else panic("there should be one bridge")
  expect stones_in_walkway(day.mobile, day.scenes[0].pose.spots, bridge.link) == []
}

// The doorways are at x = 200 and 500, and at y = 340 and 380, with either as the higher. So the
// walkway runs from y = 190 to 380.
fn is_in_walkway(west_y: Int, x: Int, y: Int) -> Bool {
  mobile = from_link("cell.kite.200_cell.under0.200_stone.under1.200")
  spots = [Point { y: west_y }, Point { x: 700, y: 40 - west_y }, Point { x, y }]
  link = Link { west: Floor { room: 0, level: 0 }, east: Floor { room: 1, level: 0 } }
  stones_in_walkway(mobile, spots, link) == [2]
}

test "a stone that only touches the edge of a walkway isn't in it" {
  west_y = each(0, 40)
  for y in [21, 379] {
    expect is_in_walkway(west_y, 121, y) and is_in_walkway(west_y, 579, y)
  }

  for (x, y) in [(120, 200), (580, 200), (350, 20), (350, 380)] {
    expect not is_in_walkway(west_y, x, y)
  }
}

data Outline { left: Int, right: Int, top: Int, bottom: Int }

fn share_some_area(a: Outline, b: Outline) -> Bool {
  max(a.left, b.left) < min(a.right, b.right) and max(a.top, b.top) < min(a.bottom, b.bottom)
}

// A plain model of what knocks at one minute, which finds the outlines and the bridges for itself.
fn in_the_way(mobile: Mobile, spots: [Point]) -> List<Int> {
  outlines = List.filled_by(spots.size, at => {
    (kind, spot) = (mobile.pieces[at].kind, spots[at])
    (left, right) = (spot.x - kind.width / 2, spot.x + kind.width / 2)
    Outline { left, right, top: spot.y, bottom: spot.y + kind.height }
  })

  var decks = List<(Outline, Int)>(), walkways = List<Outline>(), found = List<Int>()
  for at, room in outlines {
    for level in 0..mobile.pieces[at].kind.floors {
      decks.push((room, room.bottom - 40 - level * 480))
    }
  }

  for (west, west_y) in decks {
    for (east, east_y) in decks {
      if not (0 <= east.left - west.right <= 400 and (east_y - west_y).abs() <= 60) { continue }
      (top, bottom) = (min(west_y, east_y) - 150, max(west_y, east_y))
      walkways.push(Outline { left: west.right, right: east.left, top, bottom })
    }
  }

  for at, outline in outlines {
    obstacles = outlines[..at] + outlines[at + 1..]
    is_stone = mobile.pieces[at].kind == :stone
    if obstacles.any(other => share_some_area(outline, other))
        or (is_stone and walkways.any(walkway => share_some_area(outline, walkway))) {
      found.push(at)
    }
  }

  found
}

test "what knocks is all that's ever in another piece's way, and any stone in a bridge's" {
  set_time_limit(120s)
  var lone_stones = 0, after_dawn = 0, clear = 0
  for seed in 0..200 {
    day = Day(with_stone_near_a_bridge(seed))
    expected = Set.of(day.scenes.flat_map(scene => in_the_way(day.mobile, scene.pose.spots)))
    expect Report(day).knocking == expected
    if expected.is_empty() { clear += 1 }
    if expected.size != 1 { continue }
    lone_stones += 1
    if in_the_way(day.mobile, day.scenes[0].pose.spots).is_empty() { after_dawn += 1 }
  }

  expect lone_stones >= 20 and after_dawn >= 3 and clear >= 20
}

test "an office's attendance is all who came to it, however late" {
  set_time_limit(120s)
  var latecomers = 0
  for seed in 0..100 {
    day = Day(drawn_monastery(seed))
    report = Report(day)
    for office in Office.all {
      var came = Set<Int>()
      for minute in office.begins + 1..=office.ends {
        for number, resident in day.scenes[minute].residents {
          if came.has(number) or not is_attending(day.mobile, resident, office) { continue }
          came.add(number)
          if minute > office.begins + 60 { latecomers += 1 }
        }
      }

      expect report.attending(office) == came.size
    }
  }

  expect latecomers > 0
}

fn state_at<T: Copy>(found: [Stretch<T>], minute: Int) -> T {
  [stretch] =
    found.filter(it => it.from <= minute < it.to) else panic("one stretch has each minute")
  stretch.state
}

test "the chart agrees with every minute of the day" (seed: Int) {
  set_time_limit(120s)
  day = Day(drawn_monastery(seed))
  report = Report(day)
  var crossings = List<(Link, Int)>()
  for minute in 0..day_length {
    scene = day.scenes[minute]
    for bridge in report.bridges {
      expect state_at(bridge.stands, minute) == bridge.link.is_bridged(day.mobile, scene.pose.spots)
    }

    for number, resident in scene.residents {
      expect state_at(report.diaries[number], minute) == activity_of(day.mobile, resident)
    }

    for number, resident in day.scenes[minute + 1].residents {
      if resident.place is :crossing(passage, _)
          and scene.residents[number].place is :inside(_, _) {
        crossings.push((passage.link, minute + 1))
      }
    }
  }

  expect report.bridges.sum(bridge => bridge.crossings.size) == crossings.size
  for bridge in report.bridges {
    expect bridge.crossings == crossings.filter(it => it.0 == bridge.link).map(it => it.1)
  }
}

// A resident here is still going to and fro when the day ends.
test "a bridge that forms as the day ends isn't said to stand from 07:00 to 07:00" {
  report = report_for(
    "beam.kite.100.764.55_beam.right0.100.550.54_cell.left1.917_cell.left0.958_cell.under2.100_"
      + "garden.right1.880_refectory.under3.130_cell.under5.115_garden.under6.572"
  )

  for bridge in report.bridges {
    expect bridge.stands.all(stretch => stretch.from < day_length)
  }
}
