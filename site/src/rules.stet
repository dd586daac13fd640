// What has to be true of every scene, and of each step from one to the next. None of this runs. It
// measures for itself, so that a slip in the code can't change the rule too.
import ./bridges { stands }
import ./mobile { Mobile }
import ./pose { is_hung }
import ./residents { Place, Resident, crossing_minutes }
import ./scene { Scene }

pub spec fn is_sound(mobile: Mobile, scene: Scene) -> Bool {
  is_hung(mobile, scene.pose)
    and scene.residents.size == mobile.pieces.sum(piece => piece.kind.beds)
    and every resident in scene.residents { is_safe(mobile, scene.pose.leans, resident.place) }
}

// A room that exists, or a bridge that stands between two floors that do.
pub spec fn is_safe(mobile: Mobile, leans: [Int], place: Place) -> Bool {
  match place {
    :inside(room, _) => 0 <= room < mobile.pieces.size and mobile.pieces[room].kind.floors > 0
    :crossing(passage, _) => stands(mobile, leans, passage.link)
  }
}

// The room whose rope bears each resident. On a bridge, that's the nearer one.
pub spec fn bearers(residents: [Resident]) -> [Int] {
  residents.map(resident => bearer(resident.place))
}

pub spec fn bearer(place: Place) -> Int {
  match place {
    :inside(room, _) => room
    :crossing(passage, minutes) => if minutes < crossing_minutes - minutes {
      passage.from().room
    } else {
      passage.to().room
    }
  }
}

// Everyone is at home, and each cell has as many as it has beds.
pub spec fn is_dawn(mobile: Mobile, scene: Scene) -> Bool {
  (every resident in scene.residents {
    resident.place is :inside(room, _) and room == resident.home
  }) and every room, piece in mobile.pieces { housed_in(scene.residents, room) == piece.kind.beds }
}

pub spec fn housed_in(residents: [Resident], room: Int) -> Int {
  residents.count(resident => resident.home == room)
}

// The only way from one room to another is by a bridge between them.
pub spec fn can_follow(before: Place, after: Place) -> Bool {
  match (before, after) {
    (:inside(left, _), :inside(reached, _)) => left == reached
    (:inside(room, _), :crossing(passage, _)) => passage.from().room == room
    (:crossing(passage, _), :crossing(same, _)) => passage == same
    (:crossing(passage, _), :inside(room, _)) => passage.to().room == room
  }
}

pub spec fn is_sequel(before: Scene, after: Scene) -> Bool {
  after.residents.size == before.residents.size and every number, resident in after.residents {
    resident.home == before.residents[number].home
      and can_follow(before.residents[number].place, resident.place)
  }
}
