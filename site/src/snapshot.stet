// What there is to draw at an instant, which may fall between two of the day's minutes.
import ./bridges { Gap, Link, doorway, nearby_links, stands }
import ./cutoffs { missing_link }
import ./day { Day }
import ./hours { day_length, office_at }
import ./loads { rope_loads, weight_below }
import ./mobile { Mobile }
import ./pose { Point, Pose, full_lean, is_hung }
import ./residents { Resident }
import ./rules { bearers, is_safe }
import ./scene { Scene, has_footing, whereabouts }

pub type Posture = walking | waiting | tending | eating | sitting | sleeping

pub data Figure { feet: Point, posture: Posture }

// A bridge, or a place where someone is waiting for one. The gap is the one that the rules saw.
pub data Crossway { link: Link, west: Point, east: Point, gap: Gap }

pub data Snapshot {
  pose: Pose,
  loads: List<Int>,
  figures: List<Figure>,
  bridges: List<Crossway>,
  misses: List<Crossway>,
}

pub fn minute_of(time: F64) -> Int {
  // The claims below rely on this to say which minute is on show.
  claim if 0.0 <= time <= 1440.0 { F64(result) == time.floor() }

  time.floor().to_int_clamped(0, day_length)
}

// `sway` is added to the leans of as many pieces as it covers.
pub fn Snapshot.new(day: Day, time: F64, sway: [Int]) -> Snapshot {
  spec scene = day.scenes[minute_of(time)]

  // The loads on show are those of this minute's residents, whatever the blend or the sway.
  claim result.loads.size == day.mobile.pieces.size
  claim every rope, load in result.loads {
    load == weight_below(day.mobile, rope, bearers(scene.residents))
  }

  // The bridges on show are exactly those that stand.
  claim every way in result.bridges { stands(day.mobile, scene.pose.leans, way.link) }
  claim every link: Link {
    if stands(day.mobile, scene.pose.leans, link) {
      any way in result.bridges { way.link == link }
    }
  }

  // Even between two minutes, nobody is on a bridge whose ends are too far apart. While the mobile
  // sways, nobody is shown.
  claim is_hung(day.mobile, result.pose)
  claim if sway.is_empty() {
    every resident in scene.residents { is_safe(day.mobile, result.pose.leans, resident.place) }
  }

  (mobile, minute) = (day.mobile, minute_of(time))
  (now, next) = (day.scenes[minute], day.scenes[min(minute + 1, day_length)])
  part = time - F64(minute)
  pose = swayed(mobile, pose_between(mobile, now, next, part), sway)

  nearby = nearby_links(mobile, now.pose)
  var figures = List<Figure>(), awaited = Set<Link>()
  for number, resident in now.residents {
    from = resident.position(mobile, pose.spots)
    to = next.residents[number].position(mobile, pose.spots)
    feet = Point { x: blend(from.x, to.x, part), y: blend(from.y, to.y, part) }
    figures.push(Figure { feet, posture: posture_of(mobile, resident, minute) })
    :waiting(exit) = resident.doing else continue

    // A scene comes of the minute before it, so at a bell they still want the old office's room.
    link = exit?.link
      else missing_link(mobile, now.pose.spots, nearby, office_at(minute - 1), resident)
      else continue
    awaited.add(link)
  }

  crossways = nearby.map(link => crossway(mobile, now.pose, pose, link))
  wide_misses = awaited.keys().filter(link => not nearby.has(link))
  Snapshot {
    pose,
    loads: rope_loads(mobile, whereabouts(now.residents)),
    figures,
    bridges: crossways.filter(way => way.gap.is_bridged()),
    misses: crossways.filter(way => awaited.has(way.link))
      + wide_misses.map(link => crossway(mobile, now.pose, pose, link)),
  }
}

fn crossway(mobile: Mobile, judged: Pose, shown: Pose, link: Link) -> Crossway {
  Crossway {
    link,
    west: doorway(mobile, shown.spots, link.west, 1),
    east: doorway(mobile, shown.spots, link.east, -1),
    gap: link.gap(mobile, judged.spots),
  }
}

// A bridge can part in the minute that its resident steps off, and then the beams wait for them.
fn pose_between(mobile: Mobile, now: Scene, next: Scene, part: F64) -> Pose {
  blended = Pose(mobile, List.filled_by(mobile.pieces.size, at => {
    blend(now.pose.leans[at], next.pose.leans[at], part)
  }))

  drops_nobody = now.residents.all(resident => {
    has_footing(mobile, blended, resident.place) and has_footing(mobile, next.pose, resident.place)
  })

  if drops_nobody { blended } else { now.pose }
}

fn swayed(mobile: Mobile, take pose: Pose, sway: [Int]) -> Pose {
  if sway.is_empty() { return pose }
  Pose(mobile, List.filled_by(mobile.pieces.size, at => {
    (pose.leans[at] + (sway.get(at) else 0)).clamp(-full_lean, full_lean)
  }))
}

fn blend(from: Int, to: Int, part: F64) -> Int {
  from + (F64(to - from) * part).round().to_int_clamped()
}

fn posture_of(mobile: Mobile, resident: Resident, minute: Int) -> Posture {
  match resident.doing {
    :walking => :walking
    :waiting(_) => :waiting
    :settled => match mobile.pieces[resident.room()].kind {
      :garden => :tending
      :refectory => :eating
      :cell if minute == 0 or office_at(minute) == :sleep => :sleeping
      else => :sitting
    }
  }
}
