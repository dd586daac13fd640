// What has to be true of every scene, and of each step from one to the next. None of this runs. It
// measures for itself, so that a slip in the code can't change the rule too.
import ./bridges { Link, stands }
import ./hours { Office }
import ./mobile { Mobile }
import ./pose { a_minute_nearer, is_hung, lean_at_rest }
import ./residents { Place, Resident, crossing_minutes }
import ./routes { Passage, is_shortest, is_within }
import ./scene { Scene }

// Every piece is where its ropes put it, and there's one resident for each bed, each somewhere
// safe.
pub spec fn is_sound(mobile: Mobile, scene: Scene) -> Bool {
  is_hung(mobile, scene.pose)
    and cross_singly(scene.residents)
    and scene.residents.size == mobile.pieces.sum(piece => piece.kind.beds)
    and every resident in scene.residents {
      is_safe(mobile, scene.pose.leans, resident.place)
        and if resident.place is :crossing(_, _) {
          resident.doing == :walking
        } else {
          not resident.is_holding
        }
    }
}

// A room that exists, or a bridge that stands between two floors that do.
pub spec fn is_safe(mobile: Mobile, leans: [Int], place: Place) -> Bool {
  match place {
    :inside(room, _) => 0 <= room < mobile.pieces.size and mobile.pieces[room].kind.floors > 0
    :crossing(passage, _) => stands(mobile, leans, passage.link)
  }
}

pub spec fn is_on(resident: Resident, link: Link) -> Bool {
  resident.place is :crossing(passage, _) and passage.link == link
}

// A bridge takes one person at a time, whichever way they're going.
pub spec fn cross_singly(residents: [Resident]) -> Bool {
  every number, resident in residents {
    every other in 0..residents.size {
      if other != number and resident.place is :crossing(passage, _) {
        not is_on(residents[other], passage.link)
      }
    }
  }
}

// The room whose rope bears each resident. On a bridge, that's the nearer one.
pub spec fn bearers(residents: [Resident]) -> [Int] {
  residents.map(resident => bearer(resident.place))
}

spec fn bearer(place: Place) -> Int {
  match place {
    :inside(room, _) => room
    :crossing(passage, minutes) => if minutes < crossing_minutes - minutes {
      passage.from().room
    } else {
      passage.to().room
    }
  }
}

// Everyone is at home, each cell has as many as it has beds, and the beams are at rest.
pub spec fn is_dawn(mobile: Mobile, scene: Scene) -> Bool {
  (every resident in scene.residents { is_in_bed(mobile, resident) })
    and scene.pose.leans.size == mobile.pieces.size
    and every at, piece in mobile.pieces {
      housed_in(scene.residents, at) == piece.kind.beds
        and scene.pose.leans[at] == lean_at_rest(mobile, at, bearers(scene.residents))
    }
}

pub spec fn is_in_bed(mobile: Mobile, resident: Resident) -> Bool {
  :inside(room, _) = resident.place else return false
  room == resident.home
    and not resident.is_holding
    and 0 <= room < mobile.pieces.size
    and mobile.pieces[room].kind == :cell
}

pub spec fn housed_in(residents: [Resident], room: Int) -> Int {
  residents.count(resident => resident.home == room)
}

// The only way from one room to another is by a bridge between them, which takes eight minutes.
pub spec fn can_follow(before: Place, after: Place) -> Bool {
  match (before, after) {
    (:inside(left, _), :inside(reached, _)) => left == reached
    (:inside(room, _), :crossing(passage, minutes)) => passage.from().room == room and minutes == 0
    (:crossing(passage, earlier), :crossing(same, minutes)) =>
      passage == same and minutes == earlier + 1 < 8
    (:crossing(passage, minutes), :inside(room, _)) =>
      passage.to().room == room and minutes + 1 >= 8
  }
}

pub spec fn is_sequel(before: Scene, after: Scene) -> Bool {
  after.residents.size == before.residents.size and every number, resident in after.residents {
    resident.home == before.residents[number].home
      and can_follow(before.residents[number].place, resident.place)
  }
}

// The leans after a minute's swing under the weight of residents in these rooms.
pub spec fn swung_leans(mobile: Mobile, leans: [Int], rooms: [Int]) -> [Int] {
  require leans.size == mobile.pieces.size

  range_list(0, leans.size).map(at => a_minute_nearer(leans[at], lean_at_rest(mobile, at, rooms)))
}

spec fn is_held(residents: [Resident]) -> Bool {
  any resident in residents { resident.is_holding }
}

// The beams swing toward where that minute's loads would rest them, unless someone is holding them.
// That's whoever the swing would drop, from then until they're across. Nobody sets out meanwhile.
pub spec fn beams_follow_loads(mobile: Mobile, before: Scene, after: Scene) -> Bool {
  if before.pose.leans.size != mobile.pieces.size or before.residents.size != after.residents.size {
    return false
  }

  swung = swung_leans(mobile, before.pose.leans, bearers(after.residents))
  after.pose.leans == (if is_held(after.residents) { before.pose.leans[..] } else { swung })
    and every number, resident in after.residents {
      resident.is_holding == has_to_hold(mobile, swung, before.residents[number], resident.place)
        and not (is_held(after.residents) and sets_out(before.residents[number], resident))
    }
}

spec fn has_to_hold(mobile: Mobile, swung: [Int], before: Resident, after: Place) -> Bool {
  before.place is :crossing(_, _)
    and after is :crossing(passage, _)
    and (before.is_holding or not stands(mobile, swung, passage.link))
}

pub spec fn sets_out(before: Resident, after: Resident) -> Bool {
  before.place is :inside(_, _) and after.place is :crossing(_, _)
}

// The rooms that will do for an office. At night, or if there's none of its kind, that's home.
pub spec fn wanted_rooms(mobile: Mobile, office: Office, home: Int) -> [Int] {
  rooms = range_list(0, mobile.pieces.size).filter(at => mobile.pieces[at].kind == office.room)
  if office == :sleep or rooms.size == 0 { [home] } else { rooms }
}

pub spec fn everyone_heeds_the_bell(
  mobile: Mobile,
  office: Office,
  before: Scene,
  after: Scene,
) -> Bool {
  after.residents.size == before.residents.size and every number in 0..before.residents.size {
    heeds_the_bell(mobile, office, before.residents, after, number)
  }
}

// Someone in a wanted room stays there. Anyone else with a way through takes a shortest one, and
// someone who waits at a doorway has no bridge there.
spec fn heeds_the_bell(
  mobile: Mobile,
  office: Office,
  before: [Resident],
  after: Scene,
  number: Int,
) -> Bool {
  require 0 <= number < before.size == after.residents.size

  (now, leans) = (after.residents[number], after.pose.leans)
  :inside(room, _) = before[number].place else return now.doing == :walking
  goals = wanted_rooms(mobile, office, now.home)
  if goals.has(room) {
    return now.place is :inside(_, _) and now.doing is not :waiting(_)
  }

  if is_within(mobile, leans, goals, room, 99) {
    return now.doing == :walking and any passage: Passage {
      passage.from().room == room
        and is_shortest(mobile, leans, goals, passage)
        and makes_for(mobile, passage, before, after.residents, number)
    }
  }

  match now.doing {
    :settled => false
    :waiting(some(passage)) =>
      passage.from().room == room and not stands(mobile, leans, passage.link)
    else => true
  }
}

// At a bridge's doorway, a resident sets out, unless it's in use or the mobile is held. Whoever in
// the room is nearest to the doorway gets nearer.
spec fn makes_for(
  mobile: Mobile,
  passage: Passage,
  before: [Resident],
  after: [Resident],
  number: Int,
) -> Bool {
  require 0 <= number < before.size == after.size

  distance = distance_to(mobile, passage, before[number].place) else return false
  if after[number].place is :crossing(taken, _) { return distance == 0 and taken == passage }
  if distance == 0 {
    return is_held(after) or any other in after { is_on(other, passage.link) }
  }

  is_first = every other in 0..before.size {
    not is_ahead(mobile, passage, before[other].place, other, distance, number)
      and (other == number
        or not is_ahead(mobile, passage, after[other].place, other, distance, number))
  }

  not is_first
    or (distance_to(mobile, passage, after[number].place) is some(left) and left < distance)
}

pub spec fn is_ahead(
  mobile: Mobile,
  passage: Passage,
  place: Place,
  other: Int,
  distance: Int,
  number: Int,
) -> Bool {
  distance_to(mobile, passage, place) is some(theirs)
    and (theirs < distance or (theirs == distance and other < number))
}

// The walk to a passage's doorway, by the ladder if it's on another floor. It's none from another
// room.
pub spec fn distance_to(mobile: Mobile, passage: Passage, place: Place) -> Int? {
  :inside(room, at) = place else return none
  if room != passage.from().room or not 0 <= room < mobile.pieces.size { return none }
  reach = mobile.pieces[room].kind.width / 2 - 30
  (x, y) = (if passage.is_eastward { reach } else { -reach }, -480 * passage.from().level)
  if at.y == y { (x - at.x).abs() } else { at.x.abs() + (y - at.y).abs() + x.abs() }
}
