// What a day came to: who got where, which bridges stood, and how the mobile behaved.
import ./bridges { Link, doorway, nearby_links }
import ./day { Day }
import ./hours { Office, day_length }
import ./mobile { Mobile }
import ./pieces { Kind }
import ./pose { Point, degrees }
import ./residents { Resident }

// A bridge's walkway reaches this far above its higher doorway.
const headroom = 150

// The minutes from `from` up to, but not including, `to`.
pub data Stretch<T> { from: Int, to: Int, state: T } where from < to

pub type Activity = settled(Kind) | walking | waiting

// `crossings` has the minute at which each began.
pub data BridgeDiary { link: Link, stands: List<Stretch<Bool>>, crossings: List<Int> }

pub data Report {
  population: Int,
  attendance: List<Int>,
  diaries: List<List<Stretch<Activity>>>,
  bridges: List<BridgeDiary>,
  steepest_degrees: F64,
  knocking: Set<Int>,
}

pub fn Report.new(day: Day) -> Report {
  changes = day.changes()
  population = day.mobile.beds()
  var steepest = 0, knocking = Set<Int>(), links = Set<Link>()
  for minute in changes {
    pose = day.scenes[minute].pose
    for lean in pose.leans { steepest = max(steepest, lean.abs()) }
    for piece in knocking_pieces(day.mobile, pose.spots) { knocking.add(piece) }
    for link in nearby_links(day.mobile, pose) {
      if not link.is_bridged(day.mobile, pose.spots) { continue }
      links.add(link)
      for stone in stones_in_walkway(day.mobile, pose.spots, link) { knocking.add(stone) }
    }
  }

  var bridges = List<BridgeDiary>()
  for link in links { bridges.push(bridge_diary(day, changes, link)) }
  Report {
    population,
    attendance: Office.all.map(office => attendance_at(day, office)),
    diaries: List.filled_by(population, number => {
      stretches(changes, minute => activity_of(day.mobile, day.scenes[minute].residents[number]))
    }),
    bridges,
    steepest_degrees: degrees(steepest).round_to(1),
    knocking,
  }
}

pub fn Report.attending(self, office: Office) -> Int { @attendance[Int(office)] }

// The share of all the residents' offices that were kept, as a percentage.
pub fn Report.harmony(self) -> Int {
  if @population == 0 { 0 } else { @attendance.sum() * 100 / (@population * Office.all.size) }
}

pub fn is_attending(mobile: Mobile, resident: Resident, office: Office) -> Bool {
  :inside(room, _) = resident.place else return false
  if office == :sleep { room == resident.home } else { mobile.pieces[room].kind == office.room }
}

// Nobody leaves an office early, so its last minute has all who came.
fn attendance_at(day: Day, office: Office) -> Int {
  day.scenes[office.ends].residents.count(resident => is_attending(day.mobile, resident, office))
}

pub fn activity_of(mobile: Mobile, resident: Resident) -> Activity {
  match resident.doing {
    :settled => :settled(mobile.pieces[resident.room()].kind)
    :walking => :walking
    :waiting(_) => :waiting
  }
}

fn bridge_diary(day: Day, changes: [Int], link: Link) -> BridgeDiary {
  BridgeDiary {
    link,
    stands: stretches(
      changes,
      minute => link.is_bridged(day.mobile, day.scenes[minute].pose.spots),
    ),
    crossings: changes.filter(minute => {
      day.scenes[minute].residents.any(resident => {
        resident.place is :crossing(passage, 0) and passage.link == link
      })
    }),
  }
}

// Cuts the day up wherever a state changes.
fn stretches<T: Equal + Copy + Owned>(changes: [Int], state_at: fn(Int) -> T) -> List<Stretch<T>> {
  var found = List<Stretch<T>>()
  for minute in changes {
    // The last scene is the next morning's bell, which has no minute on the chart.
    if minute >= day_length { break }
    state = state_at(minute)
    if not found.is_empty() {
      edit latest = found[found.size - 1]
      if latest.state == state { continue }
      latest.to = minute
    }

    found.push(Stretch { from: minute, to: day_length, state })
  }

  found
}

// The rooms and stones that overlap another. Beams and ropes pass behind them.
pub fn knocking_pieces(mobile: Mobile, spots: [Point]) -> List<Int> {
  var found = List<Int>()
  for at, piece in mobile.pieces {
    for other, neighbor in mobile.pieces {
      if other == at or piece.kind == :beam or neighbor.kind == :beam { continue }
      (across, drop) = (spots[other].x - spots[at].x, spots[other].y - spots[at].y)
      overlaps_across = across.abs() * 2 < piece.kind.width + neighbor.kind.width
      if overlaps_across and -neighbor.kind.height < drop < piece.kind.height {
        found.push(at)
        break
      }
    }
  }

  found
}

// The stones that a resident would walk through on this link's bridge.
fn stones_in_walkway(mobile: Mobile, spots: [Point], link: Link) -> List<Int> {
  (west, east) = (doorway(mobile, spots, link.west, 1), doorway(mobile, spots, link.east, -1))
  (top, bottom) = (min(west.y, east.y) - headroom, max(west.y, east.y))
  var found = List<Int>()
  for at, piece in mobile.pieces {
    if piece.kind != :stone { continue }
    (spot, half_width) = (spots[at], piece.kind.width / 2)
    overlaps_across = west.x - half_width < spot.x < east.x + half_width
    if overlaps_across and top - piece.kind.height < spot.y < bottom { found.push(at) }
  }

  found
}
