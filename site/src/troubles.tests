import ./bridges { Floor }
import ./changes { with_piece }
import ./lessons { Lesson }
import ./mobile { Mobile }
import ./monasteries { drawn_monastery, from_link, wild_monastery }
import ./names { trouble_text }
import ./pieces { Piece, new_piece }
import ./pose { Point }
import ./report { Report }
import ./scene { Scene }

fn lines(mobile: Mobile, lesson: Lesson) -> List<Text> {
  day = Day(mobile)
  troubles_of(day, lesson.goals()).map(it => "{it.office.title}: {trouble_text(day, it)}")
}

fn lines_for(plan: Str) -> List<Text> { lines(from_link(plan), :visit) }

test "troubles go by office, and then most residents first" {
  expect lines(Lesson.tide.start(), :tide) == [
    "Tending: Aster, Bede, Eyrie and Finch wait at Belfry – Cell 2, a 0.9 m step, with Cell 2 higher.",
    "Supper: Aster, Bede, Eyrie and Finch wait at Cell 1 – Belfry, a 0.9 m step, with Cell 1 higher.",
    "Supper: Cirro and Dove wait at Belfry – Cell 2, a 0.7 m step, with Cell 2 higher.",
    "Meditation: Cirro and Dove wait at Belfry – Cell 2, a 0.7 m step, with Cell 2 higher.",
    "Sleep: Aster and Bede wait at Cell 1 – Belfry, a 0.7 m step, with Cell 1 higher.",
  ]
}

test "those who are cut off get both figures, and a missing room is named" {
  expect lines_for("beam.kite.200.1500.55_cell.left0.400_garden.right0.900") == [
    "Tending: Aster and Bede are cut off at Cell – Garden, a 10.2 m gap and a 5.1 m step, with Cell higher.",
    "Supper: Aster and Bede have no refectory to go to.",
    "Meditation: Aster and Bede have no bell tower to go to.",
  ]
}

test "a figure of eleven or eighteen takes \"an\", and someone who's alone \"waits\"" {
  for (span, gap) in [(1600, "an 11.2 m gap"), (2300, "an 18.2 m gap")] {
    expect lines_for("beam.kite.200.{span}.55_cell.left0.400_garden.right0.400")[0]
      == "Tending: Aster and Bede are cut off at Cell – Garden, {gap}."
  }

  found = lines_for("beam.kite.200.800.55_cell.left0.400_garden.right0.440")
  expect found.first() == "Tending: Aster waits at Cell – Garden, a 0.8 m step, with Cell higher."
  expect found.last() == "Sleep: Bede waits at Cell – Garden, a 0.8 m step, with Cell higher."
}

test "the missing bridge may start from another room that's joined to theirs" {
  plan = "beam.kite.200.1700.39_beam.left0.200.700.50_cell.left1.400_cell.right1.400_"
    + "garden.right0.600"
  expect lines_for(plan) == [
    "Tending: Aster, Bede, Cirro and Dove are cut off at Cell 2 – Garden, an 8.7 m gap.",
    "Supper: Aster, Bede, Cirro and Dove have no refectory to go to.",
    "Meditation: Aster, Bede, Cirro and Dove have no bell tower to go to.",
  ]
}

test "rooms that hang one under the other have no doorways that face each other" {
  expect lines_for("cell.kite.200_garden.under0.100") == [
    "Tending: Aster and Bede are cut off, and no doorways face each other.",
    "Supper: Aster and Bede have no refectory to go to.",
    "Meditation: Aster and Bede have no bell tower to go to.",
  ]
}

const to_and_fro = "beam.kite.100.1587.28_beam.left0.100.1347.81_cell.left1.834_"
  + "beam.right1.100.916.33_beam.left3.100.739.55_garden.left4.621_refectory.right4.554_"
  + "tower.right3.188_beam.right0.100.491.50_cell.left8.827_cell.right8.810"

test "someone who's walking at the bell is still on the way" {
  found = lines_for(to_and_fro)
  expect found.filter(line => line.starts_with("Tending") or line.starts_with("Supper")) == [
    "Tending: Cirro, Eyrie and Finch wait at Refectory – Cell 2, a 5.4 m gap.",
    "Tending: Dove is still on the way.",
  ]
}

test "only the offices among the sky's goals are listed" {
  bare = Lesson.first_bridge.start()
  expect lines(bare, :first_bridge) == ["Tending: Aster and Bede have no garden to go to."]
  expect lines(with_piece(bare, new_piece(:garden, :right(0))), :first_bridge)
    == ["Tending: Aster and Bede wait at Cell – Garden, a 2.0 m step, with Garden higher."]
}

test "a monastery that keeps every office has no troubles, and nor has an empty sky" {
  expect lines(Lesson.old_house.start(), :old_house) == [] and lines_for("") == []
}

// What follows is a plain model, which finds the doorways and the groups of rooms for itself.
data Facing { link: Link, across: Int, drop: Int }

fn all_facing(mobile: Mobile, scene: Scene) -> List<Facing> {
  var decks = List<(Floor, Int, Int, Int)>(), found = List<Facing>()
  for room, piece in mobile.pieces {
    (spot, half) = (scene.pose.spots[room], piece.kind.width / 2)
    for level in 0..piece.kind.floors {
      y = spot.y + piece.kind.height - level * 480
      decks.push((Floor { room, level }, spot.x - half, spot.x + half, y))
    }
  }

  for (west, _, from, west_y) in decks {
    for (east, to, _, east_y) in decks {
      if to < from { continue }
      found.push(Facing { link: Link { west, east }, across: to - from, drop: east_y - west_y })
    }
  }

  found
}

fn model_link(mobile: Mobile, scene: Scene, room: Int, wanted: [Int]) -> Link? {
  facing = all_facing(mobile, scene)
  var groups = List.filled_by(mobile.pieces.size, at => at)
  for pair in facing.filter(it => it.across <= 560 and it.drop.abs() <= 260) {
    (kept, merged) = (groups[pair.link.west.room], groups[pair.link.east.room])
    groups = groups.map(group => if group == merged { kept } else { group })
  }

  between = facing.filter(pair => wanted.any(goal => {
    ends = [groups[pair.link.west.room], groups[pair.link.east.room]]
    ends.sorted() == [groups[room], groups[goal]].sorted()
  }))

  between.sorted_by(pair => pair.across.pow(2) + pair.drop.pow(2)).first()?.link
}

// This is none for someone who's there.
fn model_reason(mobile: Mobile, scene: Scene, office: Office, resident: Resident) -> Reason? {
  wanted = List.filled_by(mobile.pieces.size, at => at).filter(at => {
    if office == :sleep { at == resident.home } else { mobile.pieces[at].kind == office.room }
  })

  if wanted.is_empty() { return :no_room }
  :inside(room, _) = resident.place else return :on_the_way
  if wanted.has(room) { return none }
  :waiting(doorway) = resident.doing else return :on_the_way
  if doorway is some(passage) { return :waiting(passage.link) }
  :cut_off(model_link(mobile, scene, room, wanted))
}

// Returns the troubles, once they're found to be the model's.
fn compared_with_model(mobile: Mobile) -> List<Trouble> {
  day = Day(mobile)
  var expected = Set<Trouble>()
  for office in Office.all {
    scene = day.scenes[office.ends]
    reasons = scene.residents.map(resident => model_reason(mobile, scene, office, resident))
    for reason in reasons.filter_map(it => it) {
      residents = List.filled_by(reasons.size, at => at).filter(at => reasons[at] == reason)
      expected.add(Trouble { office, reason, residents })
    }
  }

  found = troubles_of(day, Lesson.visit.goals())
  expect found
    == expected.keys().sorted_by(it => (Int(it.office), -it.residents.size, it.residents[0]))
  expect found.sum(it => it.residents.size) == mobile.beds() * 4 - Report(day).attendance.sum()

  // Doorways are only blamed if they have no bridge, so there's always a figure to give.
  expect found.all(it => it.reason.link() is none or trouble_text(day, it).contains(" m "))
  found
}

test "any monastery has the model's troubles" (steps: List<(Piece, u8)>, seed: Int) {
  set_time_limit(120s)
  _ = compared_with_model(wild_monastery(steps))
  _ = compared_with_model(drawn_monastery(seed))
}

test "every kind of trouble agrees with the model" {
  set_time_limit(120s)

  // Hardly any leaves someone on the way, so one that does is added.
  mobiles = List.filled_by(150, drawn_monastery) + [from_link(to_and_fro)]
  found = mobiles.flat_map(compared_with_model)
  expect found.count(it => it.reason is :no_room) >= 20
  expect found.count(it => it.reason is :waiting(_)) >= 20
  expect found.count(it => it.reason is :cut_off(some(_))) >= 20
  expect found.any(it => it.reason is :cut_off(none)) and found.any(it => it.reason is :on_the_way)
}

// A day seldom leaves anyone cut off from home, so this puts a resident in each room in turn.
test "from any room, the missing bridge leads toward home or any room of the office" (seed: Int) {
  mobile = drawn_monastery(seed)
  scene = Scene.at_dawn(mobile)
  (nearby, home) = (nearby_links(mobile, scene.pose), scene.residents[0].home)
  for room, piece in mobile.pieces {
    if not piece.kind.is_room() { continue }
    resident = Resident { home, place: :inside(room, Point {}) }
    for office in Office.all {
      found = List
        .filled_by(mobile.pieces.size, at => at)
        .filter(at => mobile.pieces[at].kind == office.room)
      wanted: List<Int> = if office == :sleep or found.is_empty() { [home] } else { found }
      expect missing_link(mobile, scene.pose.spots, nearby, office, resident)
        == model_link(mobile, scene, room, wanted)
    }
  }
}
