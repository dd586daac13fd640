// How a resident chooses the way to a room.
import ./bridges { Floor, Gap, Link, joins_floors, nearby_links, stands }
import ./mobile { Mobile }
import ./pose { Pose, is_hung }

part proofs/routes

// A link, taken in one direction.
pub data Passage { link: Link, is_eastward: Bool }

pub fn Passage.from(self) -> Floor {
  if @is_eastward { @link.west } else { @link.east }
}

pub fn Passage.to(self) -> Floor {
  // The rules rely on a passage's two ends being its link's.
  claim (@from(), result) == (@link.west, @link.east)
    or (result, @from()) == (@link.west, @link.east)

  if @is_eastward { @link.east } else { @link.west }
}

// The side of its first room that a passage leaves by: -1 for west, and 1 for east.
pub fn Passage.side(self) -> Int {
  if @is_eastward { 1 } else { -1 }
}

pub data Way { passage: Passage, effort: Int }

// A long way round by bridges that stand is better than a wait, and a near miss is a better place
// to wait than a wide one.
fn effort_of(gap: Gap) -> Int {
  if gap.is_bridged() { 1 } else { 100 + gap.drop.abs() / 10 }
}

// Each bridge that stands is a way in both directions, with an effort of 1. Any other costs far
// more.
pub spec fn are_the_ways(mobile: Mobile, leans: [Int], ways: [Way]) -> Bool {
  has_them_all = every passage: Passage {
    if stands(mobile, leans, passage.link) { ways.has(Way { passage, effort: 1 }) }
  }

  has_them_all and every way in ways { is_priced(mobile, leans, way) }
}

spec fn is_priced(mobile: Mobile, leans: [Int], way: Way) -> Bool {
  joins_floors(mobile, way.passage.link)
    and if stands(mobile, leans, way.passage.link) { way.effort == 1 } else { way.effort >= 100 }
}

pub fn ways(mobile: Mobile, pose: Pose) -> List<Way> {
  proved require is_hung(mobile, pose)
  claim are_the_ways(mobile, pose.leans, result)

  links = nearby_links(mobile, pose)
  var found = List<Way>()
  for done, link in links {
    invariant every passage: Passage {
      if stands(mobile, pose.leans, passage.link) and links[..done].has(passage.link) {
        found.has(Way { passage, effort: 1 })
      }
    }

    effort = effort_of(link.gap(mobile, pose.spots))
    found.push(Way { passage: Passage { link, is_eastward: true }, effort })
    found.push(Way { passage: Passage { link, is_eastward: false }, effort })
  }

  found
}

// A goal takes no effort. Any other room's effort is at least that of going by its exit.
spec fn are_real(goals: [Int], ways: [Way], efforts: [Int?], exits: [Passage?]) -> Bool {
  exits.size == efforts.size and every room, exit in exits {
    if goals.has(room) {
      efforts[room] == 0 and exit is none
    } else if efforts[room] is some(effort) {
      effort > 0 and any way in ways {
        exit == way.passage
          and way.passage.from().room == room
          and effort_at(efforts, way.passage.to().room) is some(onward)
          and way.effort + onward <= effort
      }
    } else {
      exit is none
    }
  }
}

spec fn effort_at(efforts: [Int?], room: Int) -> Int? {
  if 0 <= room < efforts.size { efforts[room] } else { none }
}

spec fn is_no_shortcut(efforts: [Int?], way: Way) -> Bool {
  onward = effort_at(efforts, way.passage.to().room) else return true
  effort_at(efforts, way.passage.from().room) is some(known) and known <= way.effort + onward
}

spec fn are_easiest(goals: [Int], ways: [Way], efforts: [Int?], exits: [Passage?]) -> Bool {
  are_real(goals, ways, efforts, exits) and every way in ways { is_no_shortcut(efforts, way) }
}

// For each room, the passage to leave by for the easiest of the goals to reach. It's none for a
// goal, and for a room that's cut off from them all.
pub fn exits_toward(goals: [Int], ways: [Way], piece_count: Size) -> List<Passage?> {
  proved require every way in ways { way.effort > 0 }
  claim result.size == piece_count
  claim every room, exit in result {
    if exit is some(passage) {
      passage.from().room == room and any way in ways { way.passage == passage }
    }
  }

  claim any costs: List<Int?> { are_easiest(goals, ways, costs, result) }

  var efforts = List<Int?>.filled_by(piece_count, room => if goals.has(room) { 0 } else { none })
  var exits = List<Passage?>.filled(piece_count, none)
  var has_improved = true
  while has_improved {
    has_improved = false
    for done, way in ways {
      invariant exits.size == piece_count and are_real(goals, ways, efforts, exits)
      invariant has_improved or every earlier in ways[..done] { is_no_shortcut(efforts, earlier) }

      onward = efforts[way.passage.to().room] else continue
      room = way.passage.from().room
      if efforts[room] is some(known) and known <= way.effort + onward { continue }
      efforts[room] = way.effort + onward
      exits[room] = way.passage
      has_improved = true
    }
  }

  exits
}

// Whether a goal can be reached from this room by no more than so many bridges that stand.
pub spec fn is_within(mobile: Mobile, leans: [Int], goals: [Int], room: Int, bridges: Int) -> Bool {
  decreases max(bridges, 0)

  if goals.has(room) { return bridges >= 0 }
  bridges > 0 and any passage: Passage {
    passage.from().room == room
      and stands(mobile, leans, passage.link)
      and is_within(mobile, leans, goals, passage.to().room, bridges - 1)
  }
}

// Whether a passage is the first bridge of a shortest way through. A way of 100 bridges would count
// as no better than a wait, but no kite lifts that many rooms.
pub spec fn is_shortest(mobile: Mobile, leans: [Int], goals: [Int], passage: Passage) -> Bool {
  stands(mobile, leans, passage.link) and every bridges in 1..100 {
    if is_within(mobile, leans, goals, passage.from().room, bridges) {
      is_within(mobile, leans, goals, passage.to().room, bridges - 1)
    }
  }
}

// If bridges that stand lead from a room to a goal, its exit is the first of the fewest.
pub proof fn exits_are_shortest(
  mobile: Mobile,
  leans: [Int],
  goals: [Int],
  ways: [Way],
  room: Int,
) {
  require are_the_ways(mobile, leans, ways)
    and 0 <= room < mobile.pieces.size
    and not goals.has(room)
  claim if exits_toward(goals, ways, mobile.pieces.size) returns exits
      and is_within(mobile, leans, goals, room, 99) {
    exits[room] is some(passage) and is_shortest(mobile, leans, goals, passage)
  }

  prove every exits: List<Passage?> {
    every efforts: List<Int?> {
      if exits.size == mobile.pieces.size
          and are_easiest(goals, ways, efforts, exits)
          and is_within(mobile, leans, goals, room, 99) {
        exits[room] is some(passage) and is_shortest(mobile, leans, goals, passage)
      }
    }
  } by {
    easiest_is_shortest(mobile, leans, goals, ways, efforts, exits, room)
  }
}
