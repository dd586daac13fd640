// The rooms that will do for an office.
import ./hours { Office }
import ./mobile { Mobile }

// `common` has the rooms that everyone shares, so they're found once for all the residents.
pub type Destinations { common: List<Int> }

pub fn Destinations.new(mobile: Mobile, office: Office) -> Destinations {
  if office == :sleep { return Destinations { common: [] } }
  var common = List<Int>()
  for room, piece in mobile.pieces {
    invariant common == range_list(0, room).filter(at => mobile.pieces[at].kind == office.room)

    if piece.kind == office.room { common.push(room) }
  }

  Destinations { common }
}

// At night, or if the monastery has no room for the office, a resident wants to be at home.
pub fn Destinations.rooms_for(self, home: Int) -> List<Int> {
  if @common.is_empty() { [home] } else { @common }
}
