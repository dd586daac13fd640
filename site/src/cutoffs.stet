// The bridge that's missing for someone who's cut off, with no doorway to wait at.
import ./bridges { Link, floors }
import ./destinations { Destinations }
import ./hours { Office }
import ./mobile { Mobile }
import ./pose { Point }
import ./residents { Resident }

// The closest facing doorways between the rooms that are joined to a resident's, and those that are
// joined to one they want. `nearby` has the bridges and the near misses.
pub fn missing_link(
  mobile: Mobile,
  spots: [Point],
  nearby: [Link],
  office: Office,
  resident: Resident,
) -> Link? {
  theirs = joined_to([resident.room()], nearby)
  wanted = joined_to(Destinations(mobile, office).rooms_for(resident.home), nearby)
  all_floors = floors(mobile)
  var facing = List<Link>()
  for west in all_floors {
    for east in all_floors {
      link = Link { west, east }
      is_between = (theirs.has(west.room) and wanted.has(east.room))
        or (wanted.has(west.room) and theirs.has(east.room))
      if is_between and link.gap(mobile, spots).across >= 0 { facing.push(link) }
    }
  }

  facing.min_by(link => {
    gap = link.gap(mobile, spots)
    gap.across * gap.across + gap.drop * gap.drop
  })
}

// These rooms, and all that the links lead to from them.
fn joined_to(rooms: [Int], links: [Link]) -> Set<Int> {
  var joined = Set.of(rooms)
  loop {
    outward = links.first_where(link => joined.has(link.west.room) != joined.has(link.east.room))
      else return joined
    joined.add(outward.west.room)
    joined.add(outward.east.room)
  }
}
