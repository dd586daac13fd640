// Where bridges form. Every floor of a room has a doorway on each side.
import ./mobile { Mobile }
import ./pieces { Kind }
import ./pose { Point, Pose, are_placed, is_hung, spot_of }

// A bridge stands while its doorways are no further apart than this, across and in height.
pub const longest_bridge = 400
pub const greatest_step = 60

// Doorways that miss by no more than this are still worth waiting at.
const hopeful_reach = 560
const hopeful_step = 260

// A tower's floors are as far apart as those of two cells that hang one right under the other.
pub const storey_height = 480
const deck_thickness = 40

// The lowest level is 0.
pub data Floor { room: Int, level: Int }

// Two doorways that face each other: the east one of `west`, and the west one of `east`.
pub data Link { west: Floor, east: Floor }

// The way from a link's west doorway to its east one.
pub data Gap { across: Int, drop: Int }

pub spec fn is_floor(mobile: Mobile, floor: Floor) -> Bool {
  0 <= floor.room < mobile.pieces.size and 0 <= floor.level < mobile.pieces[floor.room].kind.floors
}

pub spec fn joins_floors(mobile: Mobile, link: Link) -> Bool {
  is_floor(mobile, link.west) and is_floor(mobile, link.east)
}

// The rule for a bridge. It measures from the ropes and the leans, and takes the word of neither a
// pose's spots nor `Link.gap`.
pub spec fn stands(mobile: Mobile, leans: [Int], link: Link) -> Bool {
  opaque

  claim if result { joins_floors(mobile, link) }

  if leans.size != mobile.pieces.size or not joins_floors(mobile, link) { return false }
  (west, east) = (mobile.pieces[link.west.room].kind, mobile.pieces[link.east.room].kind)
  (west_x, west_y) = spot_of(mobile, leans, link.west.room)
  (east_x, east_y) = spot_of(mobile, leans, link.east.room)
  across = (east_x - east.width / 2) - (west_x + west.width / 2)
  west_floor = west_y + west.height - link.west.level * 480
  east_floor = east_y + east.height - link.east.level * 480
  0 <= across <= 400 and -60 <= east_floor - west_floor <= 60
}

pub fn Gap.is_bridged(self) -> Bool {
  claim result == (0 <= @across <= 400 and -60 <= @drop <= 60)

  0 <= @across <= longest_bridge and @drop.abs() <= greatest_step
}

fn Gap.is_hopeful(self) -> Bool {
  0 <= @across <= hopeful_reach and @drop.abs() <= hopeful_step
}

// How far a floor is below the point that its room hangs by.
pub fn depth_of(kind: Kind, level: Int) -> Int {
  kind.height - deck_thickness - level * storey_height
}

// `side` is -1 for the west doorway, and 1 for the east.
pub fn doorway(mobile: Mobile, spots: [Point], floor: Floor, side: Int) -> Point {
  kind = mobile.pieces[floor.room].kind
  spots[floor.room].moved(side * kind.width / 2, depth_of(kind, floor.level))
}

pub fn Link.gap(self, mobile: Mobile, spots: [Point]) -> Gap {
  claim every leans: List<Int> {
    if joins_floors(mobile, self) and are_placed(mobile, leans, spots) {
      stands(mobile, leans, self) == (0 <= result.across <= 400 and -60 <= result.drop <= 60)
    }
  }

  (from, to) = (doorway(mobile, spots, @west, 1), doorway(mobile, spots, @east, -1))
  Gap { across: to.x - from.x, drop: to.y - from.y }
}

pub fn Link.is_bridged(self, mobile: Mobile, spots: [Point]) -> Bool {
  @gap(mobile, spots).is_bridged()
}

pub fn floors(mobile: Mobile) -> List<Floor> {
  claim every floor: Floor { result.has(floor) == is_floor(mobile, floor) }

  var found = List<Floor>()
  for room, piece in mobile.pieces {
    for level in 0..piece.kind.floors {
      invariant every floor: Floor {
        found.has(floor) == (is_floor(mobile, floor) and (floor.room, floor.level) < (room, level))
      }

      found.push(Floor { room, level })
    }
  }

  found
}

// The links that have a bridge now, and those that nearly do.
pub fn nearby_links(mobile: Mobile, pose: Pose) -> List<Link> {
  proved require is_hung(mobile, pose)

  // No bridge is ever overlooked, and no link is to a floor that isn't there.
  claim every link: Link {
    if stands(mobile, pose.leans, link) { result.has(link) }
  }

  claim every link in result { joins_floors(mobile, link) }

  all_floors = floors(mobile)
  var links = List<Link>()
  for done, west in all_floors {
    invariant every link: Link {
      if stands(mobile, pose.leans, link) and all_floors[..done].has(link.west) { links.has(link) }
    }

    spec earlier = links
    for tried, east in all_floors {
      invariant every link in earlier { links.has(link) }
      invariant every other in all_floors[..tried] {
        if stands(mobile, pose.leans, Link { west, east: other }) {
          links.has(Link { west, east: other })
        }
      }

      link = Link { west, east }
      if link.gap(mobile, pose.spots).is_hopeful() { links.push(link) }
    }
  }

  links
}
