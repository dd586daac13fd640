// What has to be true of every scene, and of each step from one to the next. None of this runs. It
// measures for itself, so that a slip in the code can't change the rule too.
import ./bridges { Link, stands }
import ./mobile { Mobile }
import ./pose { a_minute_nearer, is_hung, lean_at_rest }
import ./residents { Place, Resident, crossing_minutes }
import ./scene { Scene }

pub spec fn is_sound(mobile: Mobile, scene: Scene) -> Bool {
  is_hung(mobile, scene.pose)
    and cross_singly(scene.residents)
    and scene.residents.size == mobile.pieces.sum(piece => piece.kind.beds)
    and every resident in scene.residents {
      is_safe(mobile, scene.pose.leans, resident.place)
        and if resident.is_holding { resident.place is :crossing(_, _) } else { true }
    }
}

// A room that exists, or a bridge that stands between two floors that do.
pub spec fn is_safe(mobile: Mobile, leans: [Int], place: Place) -> Bool {
  match place {
    :inside(room, _) => 0 <= room < mobile.pieces.size and mobile.pieces[room].kind.floors > 0
    :crossing(passage, _) => stands(mobile, leans, passage.link)
  }
}

pub spec fn is_on(resident: Resident, link: Link) -> Bool {
  resident.place is :crossing(passage, _) and passage.link == link
}

// A bridge takes one person at a time, whichever way they're going.
pub spec fn cross_singly(residents: [Resident]) -> Bool {
  every number, resident in residents {
    every other in 0..residents.size {
      if other != number and resident.place is :crossing(passage, _) {
        not is_on(residents[other], passage.link)
      }
    }
  }
}

// The room whose rope bears each resident. On a bridge, that's the nearer one.
pub spec fn bearers(residents: [Resident]) -> [Int] {
  residents.map(resident => bearer(resident.place))
}

pub spec fn bearer(place: Place) -> Int {
  match place {
    :inside(room, _) => room
    :crossing(passage, minutes) => if minutes < crossing_minutes - minutes {
      passage.from().room
    } else {
      passage.to().room
    }
  }
}

// Everyone is at home, each cell has as many as it has beds, and the beams are at rest.
pub spec fn is_dawn(mobile: Mobile, scene: Scene) -> Bool {
  everyone_is_home = every resident in scene.residents { is_in_bed(mobile, resident) }
  everyone_is_home
    and scene.pose.leans.size == mobile.pieces.size
    and every at, piece in mobile.pieces {
      housed_in(scene.residents, at) == piece.kind.beds
        and scene.pose.leans[at] == lean_at_rest(mobile, at, bearers(scene.residents))
    }
}

pub spec fn is_in_bed(mobile: Mobile, resident: Resident) -> Bool {
  :inside(room, _) = resident.place else return false
  room == resident.home
    and not resident.is_holding
    and 0 <= room < mobile.pieces.size
    and mobile.pieces[room].kind == :cell
}

pub spec fn housed_in(residents: [Resident], room: Int) -> Int {
  residents.count(resident => resident.home == room)
}

// The only way from one room to another is by a bridge between them, which takes eight minutes.
pub spec fn can_follow(before: Place, after: Place) -> Bool {
  match (before, after) {
    (:inside(left, _), :inside(reached, _)) => left == reached
    (:inside(room, _), :crossing(passage, minutes)) => passage.from().room == room and minutes == 0
    (:crossing(passage, earlier), :crossing(same, minutes)) =>
      passage == same and minutes == earlier + 1 < 8
    (:crossing(passage, minutes), :inside(room, _)) =>
      passage.to().room == room and minutes + 1 >= 8
  }
}

pub spec fn is_sequel(before: Scene, after: Scene) -> Bool {
  after.residents.size == before.residents.size and every number, resident in after.residents {
    resident.home == before.residents[number].home
      and can_follow(before.residents[number].place, resident.place)
  }
}

// The leans after a minute's swing under the weight of residents in these rooms.
pub spec fn swung_leans(mobile: Mobile, leans: [Int], rooms: [Int]) -> [Int] {
  require leans.size == mobile.pieces.size

  range_list(0, leans.size).map(at => a_minute_nearer(leans[at], lean_at_rest(mobile, at, rooms)))
}

pub spec fn is_held(residents: [Resident]) -> Bool {
  any resident in residents { resident.is_holding }
}

// The beams swing toward where that minute's loads would rest them, unless someone is holding them.
// That's whoever the swing would drop, from then until they're across. Nobody sets out meanwhile.
pub spec fn beams_follow_loads(mobile: Mobile, before: Scene, after: Scene) -> Bool {
  if before.pose.leans.size != mobile.pieces.size or before.residents.size != after.residents.size {
    return false
  }

  swung = swung_leans(mobile, before.pose.leans, bearers(after.residents))
  after.pose.leans == (if is_held(after.residents) { before.pose.leans[..] } else { swung })
    and every number, resident in after.residents {
      resident.is_holding == has_to_hold(mobile, swung, before.residents[number], resident.place)
        and not (is_held(after.residents) and sets_out(before.residents[number], resident))
    }
}

pub spec fn has_to_hold(mobile: Mobile, swung: [Int], before: Resident, after: Place) -> Bool {
  before.place is :crossing(_, _)
    and after is :crossing(passage, _)
    and (before.is_holding or not stands(mobile, swung, passage.link))
}

pub spec fn sets_out(before: Resident, after: Resident) -> Bool {
  before.place is :inside(_, _) and after.place is :crossing(_, _)
}
