// What each rope carries.
import ./mobile { Mobile }
import ./pieces { Hook, resident_weight }

// Whether the piece `lower` is the piece `upper`, or hangs from it by way of any others.
pub spec fn hangs_from(mobile: Mobile, lower: Int, upper: Int) -> Bool {
  decreases lower
  claim if result { upper <= lower }

  if lower == upper { return true }
  if not 0 <= lower < mobile.pieces.size { return false }
  holder = mobile.pieces[lower].hook.holder() else return false
  0 <= holder < lower and hangs_from(mobile, holder, upper)
}

// The weight of those of the first `count` pieces that hang below a rope.
spec fn pieces_below(mobile: Mobile, rope: Int, count: Int) -> Int {
  require 0 <= count <= mobile.pieces.size

  range_list(0, count).sum(at => {
    if hangs_from(mobile, at, rope) { mobile.pieces[at].kind.weight } else { 0 }
  })
}

spec fn people_below(mobile: Mobile, rope: Int, whereabouts: [Int]) -> Int {
  whereabouts.count(room => hangs_from(mobile, room, rope))
}

// All the weight that hangs below a rope, including people.
pub spec fn weight_below(mobile: Mobile, rope: Int, whereabouts: [Int]) -> Int {
  claim result >= 0

  pieces_below(mobile, rope, mobile.pieces.size)
    + people_below(mobile, rope, whereabouts) * resident_weight
}

// The load on each piece's rope. `whereabouts` has the room that bears each resident.
pub fn rope_loads(mobile: Mobile, whereabouts: [Int]) -> List<Int> {
  require whereabouts.all(room => 0 <= room < mobile.pieces.size)
  claim result.size == mobile.pieces.size

  // Each rope carries exactly the weight that hangs below it, including people.
  claim every rope, load in result { load == weight_below(mobile, rope, whereabouts) }

  var loads = List.filled(mobile.pieces.size, 0)
  for at, piece in mobile.pieces {
    invariant every rope, load in loads { load == pieces_below(mobile, rope, at) }

    bear(mobile, edit loads, at, piece.kind.weight)
  }

  for at, room in whereabouts {
    invariant every rope, load in loads { load == weight_below(mobile, rope, whereabouts[..at]) }

    bear(mobile, edit loads, room, resident_weight)
  }

  loads
}

// All the weight that hangs from a hook.
pub spec fn weight_on(mobile: Mobile, hook: Hook, whereabouts: [Int]) -> Int {
  rope = mobile.pieces.find_where(piece => piece.hook == hook) else return 0
  weight_below(mobile, rope, whereabouts)
}

pub fn load_on(mobile: Mobile, loads: [Int], hook: Hook) -> Int {
  loads[mobile.piece_on(hook) else return 0]
}

// Adds a weight to every rope between a piece and the kite.
fn bear(mobile: Mobile, edit loads: List<Int>, piece: Int, weight: Int) {
  require 0 <= piece < mobile.pieces.size and loads.size == mobile.pieces.size
  claim loads.size == old loads.size
  claim every rope, load in loads {
    load == (old loads)[rope] + if hangs_from(mobile, piece, rope) { weight } else { 0 }
  }

  loads[piece] += weight
  if mobile.pieces[piece].hook.holder() is some(holder) { bear(mobile, edit loads, holder, weight) }
}

// The kite feels the same pull wherever its residents stand, and it's never more than its lift.
pub proof fn kite_is_never_overloaded(mobile: Mobile, whereabouts: [Int]) {
  require mobile.pieces.size > 0 and whereabouts.size == mobile.beds() <= Size.max_items()
  require whereabouts.all(room => 0 <= room < mobile.pieces.size)
  claim rope_loads(mobile, whereabouts)[0] == mobile.burden() <= mobile.lift

  prove every at in 0..mobile.pieces.size { hangs_from(mobile, at, 0) } by {
    hangs_from_top(mobile, at)
  }

  weights_add_up(mobile, mobile.pieces.size)
}

proof fn hangs_from_top(mobile: Mobile, at: Int) {
  require 0 <= at < mobile.pieces.size
  decreases at
  claim hangs_from(mobile, at, 0)

  if mobile.pieces[at].hook.holder() is some(holder) { hangs_from_top(mobile, holder) }
}

proof fn weights_add_up(mobile: Mobile, count: Int) {
  require 0 <= count <= mobile.pieces.size
  decreases count

  spec first = mobile.pieces[..count]
  claim pieces_below(mobile, 0, count) + first.sum(piece => piece.kind.beds) * resident_weight
    == first.sum(piece => piece.kind.burden())

  if count > 0 {
    hangs_from_top(mobile, count - 1)
    weights_add_up(mobile, count - 1)
  }
}
