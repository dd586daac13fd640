// The monastery at one minute of the day, and how that becomes the next minute.
import ./bridges { Link, joins_floors, stands }
import ./destinations { Destinations }
import ./hours { Office }
import ./mobile { Mobile }
import ./pose { Point, Pose, is_hung, resting_leans, swung_toward }
import ./residents { Doing, Place, Resident, in_line, seat, stepped_toward, walking_distance }
import ./routes {
  Passage, Way, are_the_ways, exits_are_shortest, exits_toward, is_shortest, is_within, ways,
}
import ./rules {
  beams_follow_loads, bearers, can_follow, cross_singly, distance_to, everyone_heeds_the_bell,
  housed_in, is_ahead, is_dawn, is_in_bed, is_on, is_safe, is_sequel, is_sound, sets_out,
  swung_leans, wanted_rooms,
}

part proofs/scene

pub data Scene { pose: Pose, residents: List<Resident> }

// Everyone is in bed, and the mobile is at rest.
pub fn Scene.at_dawn(mobile: Mobile) -> Scene {
  claim is_sound(mobile, result) and is_dawn(mobile, result)

  var residents = List<Resident>()
  for home, piece in mobile.pieces {
    invariant every room in 0..mobile.pieces.size {
      housed_in(residents, room) == if room < home { mobile.pieces[room].kind.beds } else { 0 }
    }

    invariant every resident in residents { is_in_bed(mobile, resident) }

    spec earlier = residents
    for bed in 0..piece.kind.beds {
      invariant residents.size == earlier.size + bed
      invariant every room in 0..mobile.pieces.size {
        housed_in(residents, room) == housed_in(earlier, room) + if room == home { bed } else { 0 }
      }

      residents.push(Resident { home, place: :inside(home, seat(piece.kind, bed, mobile.beds())) })
    }
  }

  Scene { pose: Pose(mobile, resting_leans(mobile, whereabouts(residents))), residents }
}

pub fn whereabouts(residents: [Resident]) -> List<Int> {
  claim result == bearers(residents)

  residents.map(resident => resident.room())
}

// Whether this place is a room, or a bridge whose ends are close enough in this pose.
pub fn has_footing(mobile: Mobile, pose: Pose, place: Place) -> Bool {
  match place {
    :inside(_, _) => true
    :crossing(passage, _) => passage.link.is_bridged(mobile, pose.spots)
  }
}

pub fn Scene.next(self, mobile: Mobile, office: Office) -> Scene {
  proved require is_sound(mobile, self)
  claim is_sound(mobile, result)
  claim is_sequel(self, result)
  claim beams_follow_loads(mobile, self, result)
  claim everyone_heeds_the_bell(mobile, office, self, result)

  var residents = @residents.map(resident => resident.further_across(mobile))
  rooms = whereabouts(residents)
  swung = Pose(mobile, swung_toward(@pose.leans, resting_leans(mobile, rooms)))
  prove swung.leans == swung_leans(mobile, @pose.leans, rooms)

  // A bridge with someone on it holds the mobile still, rather than part. Nobody else sets out
  // until it lets go, or a procession could hold a bridge for ever.
  residents = residents.map(resident => braced(mobile, swung, resident))
  is_held = residents.any(resident => resident.is_holding)
  pose = if is_held { @pose } else { swung }

  intents = intents_for(mobile, pose, residents, office)
  spec moved = residents
  for number in 0..residents.size {
    invariant residents.size == moved.size and cross_singly(residents)
    invariant every other, resident in residents {
      if other < number and @residents[other].place is :inside(_, _) {
        is_fair_move(mobile, pose, is_held, moved[other], resident)
          and follows_intent(mobile, pose.leans, intents[other], resident)
      } else {
        resident == moved[other]
      }
    }

    invariant every other in 0..number {
      if @residents[other].place is :inside(_, _)
          and intents[other] is :leave(passage)
          and stands(mobile, pose.leans, passage.link) {
        takes_turn(mobile, passage, is_held, moved, residents, other, residents[other].place)
      }
    }

    if @residents[number].place is :crossing(_, _) { continue }
    residents[number] = acted(mobile, pose, residents, intents, number, is_held)
  }

  prove bearers(residents) == rooms
  Scene { pose, residents }
}

// Someone whom the swing would drop takes hold of the mobile.
fn braced(mobile: Mobile, swung: Pose, resident: Resident) -> Resident {
  if has_footing(mobile, swung, resident.place) {
    resident
  } else {
    Resident { ..resident, is_holding: true }
  }
}

// What a resident means to do this minute.
type Intent = stay | leave(Passage) | no_way

fn intents_for(mobile: Mobile, pose: Pose, residents: [Resident], office: Office) -> List<Intent> {
  proved require is_hung(mobile, pose)
  claim result.size == residents.size
  claim every number, resident in residents {
    is_sensible(
      mobile,
      pose.leans,
      wanted_rooms(mobile, office, resident.home),
      resident.place,
      result[number],
    )
  }

  destinations = Destinations(mobile, office)
  known_ways = ways(mobile, pose)
  residents.map(resident => {
    intent_for(mobile, pose, known_ways, destinations.rooms_for(resident.home), resident.place)
  })
}

fn intent_for(mobile: Mobile, pose: Pose, known_ways: [Way], goals: [Int], place: Place) -> Intent {
  proved require are_the_ways(mobile, pose.leans, known_ways)
  claim is_sensible(mobile, pose.leans, goals, place, result)

  :inside(room, _) = place else return :stay
  if goals.has(room) { return :stay }
  exit = exits_toward(goals, known_ways, mobile.pieces.size)[room]
  proof exits_are_shortest(mobile, pose.leans, goals, known_ways, room)
  :leave(exit else return :no_way)
}

// One minute of a resident who's indoors.
fn acted(
  mobile: Mobile,
  pose: Pose,
  residents: [Resident],
  intents: [Intent],
  number: Int,
  is_held: Bool,
) -> Resident {
  proved require is_hung(mobile, pose) and 0 <= number < residents.size == intents.size
  proved require residents[number].place is :inside(_, _)
  proved require is_safe(mobile, pose.leans, residents[number].place)
  proved require if intents[number] is :leave(passage) { joins_floors(mobile, passage.link) }
  proved require are_from_own_rooms(residents, intents)
  claim is_fair_move(mobile, pose, is_held, residents[number], result)
  claim follows_intent(mobile, pose.leans, intents[number], result)
  claim if intents[number] is :leave(passage) and stands(mobile, pose.leans, passage.link) {
    takes_turn(mobile, passage, is_held, residents, residents, number, result.place)
  }

  claim if result.place is :crossing(passage, _) {
    every other in residents { not is_on(other, passage.link) }
  }

  resident = residents[number]
  :inside(room, at) = resident.place else return resident
  :leave(passage) = intents[number] else {
    own_seat = seat(mobile.pieces[room].kind, number, residents.size)
    return walked(
      resident,
      own_seat,
      if intents[number] == :stay { :settled } else { :waiting(none) },
    )
  }

  is_bridged = passage.link.is_bridged(mobile, pose.spots)
  threshold = in_line(mobile, passage.from(), passage.side(), 0)
  is_at_door = room == passage.from().room and at == threshold
  if is_at_door and is_bridged and not is_held and not is_in_use(passage.link, residents) {
    return Resident { ..resident, place: :crossing(passage, 0), doing: :walking }
  }

  ahead = count_ahead(residents, intents, number, threshold)
  target = in_line(mobile, passage.from(), passage.side(), ahead)
  walked(resident, target, if is_bridged { :walking } else { :waiting(passage) })
}

fn walked(resident: Resident, target: Point, on_arrival: Doing) -> Resident {
  :inside(room, at) = resident.place else return resident
  doing: Doing = if at == target { on_arrival } else { :walking }
  Resident { ..resident, place: :inside(room, stepped_toward(at, target)), doing }
}

// A bridge takes one person at a time.
fn is_in_use(link: Link, residents: [Resident]) -> Bool {
  residents.any(other => other.place is :crossing(passage, _) and passage.link == link)
}

// How many with the same intent are nearer to its doorway. A tie goes to the lower number.
fn count_ahead(residents: [Resident], intents: [Intent], number: Int, threshold: Point) -> Int {
  proved require 0 <= number < residents.size == intents.size
  claim result >= 0
  claim if result > 0 {
    any other, resident in residents {
      intents[other] == intents[number]
        and resident.place is :inside(_, at)
        and residents[number].place is :inside(_, own)
        and (walking_distance(at, threshold), other) < (walking_distance(own, threshold), number)
    }
  }

  :inside(_, own) = residents[number].place else return 0
  var ahead = 0
  for other, resident in residents {
    :inside(_, at) = resident.place else continue
    is_nearer =
      (walking_distance(at, threshold), other) < (walking_distance(own, threshold), number)
    if is_nearer and intents[other] == intents[number] { ahead += 1 }
  }

  ahead
}
