// How a resident chooses the way to a room.
import ./bridges { Floor, Gap, Link, joins_floors, nearby_links }
import ./mobile { Mobile }
import ./pose { Pose, is_hung }

// A link, taken in one direction.
pub data Passage { link: Link, is_eastward: Bool }

pub fn Passage.from(self) -> Floor {
  if @is_eastward { @link.west } else { @link.east }
}

pub fn Passage.to(self) -> Floor {
  // The rules rely on a passage's two ends being its link's.
  claim (@from(), result) == (@link.west, @link.east)
    or (result, @from()) == (@link.west, @link.east)

  if @is_eastward { @link.east } else { @link.west }
}

// The side of its first room that a passage leaves by: -1 for west, and 1 for east.
pub fn Passage.side(self) -> Int {
  if @is_eastward { 1 } else { -1 }
}

pub data Way { passage: Passage, effort: Int }

// A long way round by bridges that stand is better than a wait, and a near miss is a better place
// to wait than a wide one.
fn effort_of(gap: Gap) -> Int {
  if gap.is_bridged() { 1 } else { 100 + gap.drop.abs() / 10 }
}

pub fn ways(mobile: Mobile, pose: Pose) -> List<Way> {
  proved require is_hung(mobile, pose)
  claim every way in result { joins_floors(mobile, way.passage.link) }

  var found = List<Way>()
  for link in nearby_links(mobile, pose) {
    effort = effort_of(link.gap(mobile, pose.spots))
    for is_eastward in [true, false] {
      found.push(Way { passage: Passage { link, is_eastward }, effort })
    }
  }

  found
}

// For each room, the passage to leave by for the easiest of the goals to reach. It's none for a
// goal, and for a room that's cut off from them all.
pub fn exits_toward(goals: [Int], ways: [Way], piece_count: Size) -> List<Passage?> {
  claim result.size == piece_count
  claim every room, exit in result {
    if exit is some(passage) {
      passage.from().room == room and any way in ways { way.passage == passage }
    }
  }

  var efforts = List<Int?>.filled_by(piece_count, room => if goals.has(room) { 0 } else { none })
  var exits = List<Passage?>.filled(piece_count, none)
  var has_improved = true
  while has_improved {
    has_improved = false
    for way in ways {
      onward = efforts[way.passage.to().room] else continue
      room = way.passage.from().room
      if efforts[room] is some(known) and known <= way.effort + onward { continue }
      efforts[room] = way.effort + onward
      exits[room] = way.passage
      has_improved = true
    }
  }

  exits
}
