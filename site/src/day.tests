import ./bridges { doorway, storey_height }
import ./changes { with_setting }
import ./lessons { Lesson }
import ./pose { Pose, resting_leans, swung_toward }
import ./hours { Office }
import ./monasteries { drawn_monastery, from_link }
import ./pieces { Kind, Piece }
import ./scene { has_footing, whereabouts }

// A cell and a garden on one beam. At dawn the garden's end bears 920 of 1,660 kg, so the beam is
// level, to within 4 cm. Each resident who crosses then lowers the garden by another 29 cm.
fn cell_and_garden(garden_rope: Int) -> Day {
  Day(Mobile.of(2000, [
    Piece { kind: :beam, hook: :kite, knot: 55 },
    Piece { kind: :cell, hook: :left(0), rope: 400 },
    Piece { kind: :garden, hook: :right(0), rope: garden_rope },
  ]))
}

fn rooms_after(day: Day, office: Office) -> List<Int> {
  whereabouts(day.scenes[office.ends].residents)
}

test "the residents go to the garden, and home again when there's no room for supper" {
  day = cell_and_garden(370)
  expect Office.all.map(office => rooms_after(day, office)) == [[2, 2], [1, 1], [1, 1], [1, 1]]
  expect day.scenes[day_length] == day.scenes[0]
}

test "with no bridge, the residents wait at the doorway" {
  day = cell_and_garden(500)
  expect day.scenes.all(scene => whereabouts(scene.residents) == [1, 1])
  expect day.scenes[100].residents.all(resident => resident.doing is :waiting(some(_)))
}

test "the first resident across can tip the bridge away from the second" {
  day = cell_and_garden(440)
  expect rooms_after(day, :tending) == [1, 2]

  // Nor can the first get back.
  expect rooms_after(day, :sleep) == [1, 2]
}

test "an empty sky has a quiet day" {
  expect Day(Mobile(0)).scenes.all(scene => scene.residents.is_empty())
}

// A cell and three more rooms in a row, on two beams that hang from a third.
fn row_of(kinds: [Kind], ropes: [u8], knots: [u8]) -> Mobile {
  var pieces: List<Piece> = [
    Piece { kind: :beam, hook: :kite, span: 1500, knot: 48 + knots[0] % 5 },
    Piece { kind: :beam, hook: :left(0), span: 750, knot: 48 + knots[1] % 16 },
    Piece { kind: :beam, hook: :right(0), span: 750, knot: 48 + knots[2] % 5 },
  ]
  for at, kind in [Kind.cell, kinds[0], kinds[1], kinds[2]] {
    rope = 1100 - kind.height + ropes[at] / 2
    pieces.push(Piece {
      kind,
      hook: if at % 2 == 0 { :left(1 + at / 2) } else { :right(1 + at / 2) },
      rope,
    })
  }

  Mobile.of(9000, pieces)
}

fn expect_no_minute_skipped(day: Day) {
  for minute in 0..day_length {
    scene = day.scenes[minute]
    expect Frozen.of(scene.next(day.mobile, office_at(minute))) == day.scenes[minute + 1]
  }
}

fn expect_one_at_a_time(day: Day) {
  for scene in day.scenes {
    in_use = scene.residents.filter_map(resident => {
      if resident.place is :crossing(passage, _) { passage.link } else { none }
    })

    expect Set.of(in_use).size == in_use.size
  }
}

fn expect_no_idling_or_straying(day: Day) {
  for minute in day.changes() {
    scene = day.scenes[minute]
    expect scene.residents.size == day.mobile.beds()
    for resident in scene.residents {
      if resident.doing is :waiting(some(passage)) {
        expect not passage.link.is_bridged(day.mobile, scene.pose.spots)
      }

      :inside(room, at) = resident.place else continue
      kind = day.mobile.pieces[room].kind
      expect at.x.abs() < kind.width / 2 and 0 <= -at.y <= (kind.floors - 1) * storey_height
    }
  }
}

// The mobile is still while anyone whose bridge would have parted is on it, and otherwise swings.
fn expect_holds_to_last(day: Day) {
  var endangered = List<Int>()
  for minute in 1..=day_length {
    (before, now) = (day.scenes[minute - 1], day.scenes[minute])
    resting = resting_leans(day.mobile, whereabouts(now.residents))
    swung = Pose(day.mobile, swung_toward(before.pose.leans, resting))
    endangered.retain(number => now.residents[number].place is :crossing(_, _))
    for number, resident in now.residents {
      if not has_footing(day.mobile, swung, resident.place) { endangered.push(number) }
    }

    if endangered.is_empty() {
      expect now.pose == swung
    } else {
      expect now.pose == before.pose
      expect not now.residents.any(resident => resident.place is :crossing(_, 0))
    }
  }
}

// Within a room, a minute's walk is at most 50 cm. Stepping on or off a bridge is at its doorway.
fn expect_no_leaps(day: Day) {
  for minute in day.changes()[1..] {
    (before, now) = (day.scenes[minute - 1], day.scenes[minute])
    for number, resident in now.residents {
      from = before.residents[number].position(day.mobile, now.pose.spots)
      to = resident.position(day.mobile, now.pose.spots)
      (across, down) = ((to.x - from.x).abs(), (to.y - from.y).abs())
      match (before.residents[number].place, resident.place) {
        (:inside(_, _), :inside(_, _)) => expect across + down <= 50
        (:inside(_, _), :crossing(_, _)) => expect from == to
        (:crossing(_, _), :crossing(_, _)) => expect across <= 58 and down <= 8
        (:crossing(passage, _), :inside(_, _)) => {
          door = doorway(day.mobile, now.pose.spots, passage.to(), -passage.side())
          expect to == door.moved(passage.side() * 30, 0)
        }
      }
    }
  }
}

test "skipping the quiet minutes changes nothing, and a bridge takes one at a time" (
  kinds: [Kind; 3],
  ropes: [u8; 4],
  knots: [u8; 3],
) {
  set_time_limit(120s)
  day = Day(row_of(kinds, ropes, knots))
  expect_no_minute_skipped(day)
  expect_one_at_a_time(day)
}

test "nobody waits at a bridge that stands, or strays outside their room" (
  kinds: [Kind; 3],
  ropes: [u8; 4],
  knots: [u8; 3],
) {
  set_time_limit(120s)
  expect_no_idling_or_straying(Day(row_of(kinds, ropes, knots)))
}

test "in any monastery, nobody leaps, strays, idles, shares a bridge or is dropped" (seed: Int) {
  set_time_limit(120s)
  day = Day(drawn_monastery(seed))
  expect_no_minute_skipped(day)
  expect_one_at_a_time(day)
  expect_no_idling_or_straying(day)
  expect_holds_to_last(day)
  expect_no_leaps(day)
}

test "nobody sets out while a bridge is holding the mobile still" {
  var held_minutes = 0
  for rope in 400..=700 by 20 {
    day = Day(with_setting(Lesson.old_house.start(), 12, :rope, rope))
    for minute in 1..=day_length {
      (before, now) = (day.scenes[minute - 1], day.scenes[minute])
      resting = resting_leans(day.mobile, whereabouts(now.residents))
      if now.pose.leans == swung_toward(before.pose.leans, resting) { continue }
      held_minutes += 1
      expect now.pose == before.pose
      expect not now.residents.any(resident => resident.place is :crossing(_, 0))
    }
  }

  expect held_minutes > 0
}

// Partway over, a weight moves to the far room, after which the swing would be safe again.
test "a bridge holds the mobile until its resident is across, even once the danger has passed" {
  plan = "beam.kite.100.1575.86_cell.left0.966_beam.right0.100.1283.78_beam.right2.100.540.75_"
    + "tower.right3.275_refectory.under4.508_cell.left3.832_garden.left2.898"
  expect_holds_to_last(Day(from_link(plan)))
}
