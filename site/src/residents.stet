// One resident: where they are, and how they get about.
import ./bridges { Floor, doorway, storey_height }
import ./mobile { Mobile }
import ./pieces { Kind }
import ./pose { Point }
import ./routes { Passage }

pub const crossing_minutes = 8
const stride = 50
const elbow_room = 60

// Inside a room, `at` is measured from the middle of its lowest floor.
pub type Place = inside(room: Int, at: Point) | crossing(passage: Passage, minutes: Int)

// Someone who's waiting has a doorway to wait at, unless they can see no way at all.
pub type Doing = settled | walking | waiting(Passage?)

// Someone whose bridge would have parted under them is holding the mobile still, until they're
// across.
pub data Resident { home: Int, place: Place, doing: Doing = :settled, is_holding: Bool = false }

// The room whose rope bears a resident. On a bridge, that's the nearer one.
pub fn Resident.room(self) -> Int {
  match @place {
    :inside(room, _) => room
    :crossing(passage, minutes) => if minutes * 2 < crossing_minutes {
      passage.from().room
    } else {
      passage.to().room
    }
  }
}

// Someone on a bridge goes a minute further, and steps off if that's the far end.
pub fn Resident.further_across(self, mobile: Mobile) -> Resident {
  :crossing(passage, minutes) = @place else return self
  if minutes + 1 < crossing_minutes {
    return Resident { ..self, place: :crossing(passage, minutes + 1) }
  }

  floor = passage.to()
  threshold = in_line(mobile, floor, -passage.side(), 0)
  Resident { ..self, place: :inside(floor.room, threshold), is_holding: false }
}

// Where to stand at a doorway, with this many others ahead.
pub fn in_line(mobile: Mobile, floor: Floor, side: Int, ahead: Int) -> Point {
  threshold = mobile.pieces[floor.room].kind.width / 2 - elbow_room / 2
  Point {
    x: side * max(threshold - ahead * elbow_room, -threshold),
    y: -floor.level * storey_height,
  }
}

// Everyone has a seat of their own in each kind of room, spread over its floors. Cellmates are
// numbered one after the other.
pub fn seat(kind: Kind, number: Int, population: Int) -> Point {
  sharing = if kind.beds > 0 { kind.beds } else { population }
  (row, level) = (number % sharing / kind.floors, number % kind.floors)
  row_size = sharing.ceil_div(kind.floors)
  usable = kind.width - elbow_room
  Point { x: usable * (2 * row + 1 - row_size) / (2 * row_size), y: -level * storey_height }
}

// A minute's walk. The way between floors is a ladder in the middle of the room.
pub fn stepped_toward(at: Point, target: Point) -> Point {
  if at.y == target.y { return at.moved((target.x - at.x).clamp(-stride, stride), 0) }
  if at.x != 0 { return at.moved((-at.x).clamp(-stride, stride), 0) }
  at.moved(0, (target.y - at.y).clamp(-stride, stride))
}

pub fn walking_distance(at: Point, target: Point) -> Int {
  if at.y == target.y { return (target.x - at.x).abs() }
  at.x.abs() + (target.y - at.y).abs() + target.x.abs()
}

// Where a resident's feet are in the sky.
pub fn Resident.position(self, mobile: Mobile, spots: [Point]) -> Point {
  match @place {
    :inside(room, at) => doorway(mobile, spots, Floor { room, level: 0 }, 0).moved(at.x, at.y)
    :crossing(passage, minutes) => {
      inset = passage.side() * elbow_room / 2
      from = doorway(mobile, spots, passage.from(), passage.side()).moved(-inset, 0)
      to = doorway(mobile, spots, passage.to(), -passage.side()).moved(inset, 0)
      from.moved(
        (to.x - from.x) * minutes / crossing_minutes,
        (to.y - from.y) * minutes / crossing_minutes,
      )
    }
  }
}
