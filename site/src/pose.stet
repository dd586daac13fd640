// How the beams lean under their loads, and where that puts everything.
import ./loads { load_on, rope_loads, weight_on }
import ./mobile { Mobile }
import ./pieces { Hook, Kind, Knot, Piece }

// The kite's hook is at the origin, and y points down.
pub data Point { x: Int = 0, y: Int = 0 }

pub fn Point.moved(self, x: Int, y: Int) -> Point { Point { x: @x + x, y: @y + y } }

// A lean is how far a beam drops toward its right end, in thousandths of its length.
pub const full_lean = 1000

// How far a beam's center of weight is to the right of its knot, in thousandths of its length. The
// beam's own weight is at its middle.
spec fn offset_of_weight(left: Int, right: Int, knot: Int) -> Int {
  require left >= 0 and right >= 0

  (tie, own) = (knot * 10, Kind.beam.weight)
  (left * (0 - tie) + own * (500 - tie) + right * (1000 - tie)) / (left + own + right)
}

// The lean that a piece comes to rest at, by the weight that hangs from its ends.
pub spec fn lean_at_rest(mobile: Mobile, at: Int, whereabouts: [Int]) -> Int {
  opaque

  require 0 <= at < mobile.pieces.size

  if mobile.pieces[at].kind != :beam { return 0 }
  (left, right) =
    (weight_on(mobile, :left(at), whereabouts), weight_on(mobile, :right(at), whereabouts))
  offset_of_weight(left, right, mobile.pieces[at].knot)
}

// A beam comes to rest with a lean that's in proportion to how far its center of weight is from its
// knot. `left` and `right` are the loads on its ends.
pub fn resting_lean(left: Size, right: Size, knot: Knot) -> Int {
  spec clockwise = right * (100 - knot) + Kind.beam.weight * (50 - knot)
  spec counterclockwise = left * knot

  // A beam never dips toward the side that has less leverage, so one that's in balance is level.
  claim if result > 0 { clockwise > counterclockwise }
  claim if result < 0 { clockwise < counterclockwise }
  claim result == offset_of_weight(left, right, knot)

  // However it's loaded, it never hangs upright or turns over.
  claim -900 <= result <= 900

  total = left + right + Kind.beam.weight
  turning = right * 100 + Kind.beam.weight * 50 - total * knot
  turning * full_lean / (total * 100)
}

// The lean that each piece would settle at if the residents stayed in these rooms. All but the
// beams hang upright.
pub fn resting_leans(mobile: Mobile, whereabouts: [Int]) -> List<Int> {
  claim result.size == mobile.pieces.size
  claim every at, lean in result { lean == lean_at_rest(mobile, at, whereabouts) }

  loads = rope_loads(mobile, whereabouts)
  List.filled_by(mobile.pieces.size, at => {
    piece = mobile.pieces[at]
    if piece.kind != :beam { return 0 }
    resting_lean(load_on(mobile, loads, :left(at)), load_on(mobile, loads, :right(at)), piece.knot)
  })
}

// A piece's spot is where its rope is tied to it.
pub data Pose { leans: List<Int>, spots: List<Point> }

// Where the ropes and these leans put a piece: straight below its hook, by the length of its rope.
// This finds the hook for itself, and not by `hook_point`.
pub spec fn spot_of(mobile: Mobile, leans: [Int], at: Int) -> (Int, Int) {
  require 0 <= at < mobile.pieces.size == leans.size
  decreases at

  piece = mobile.pieces[at]
  match piece.hook {
    :kite => (0, piece.rope)
    :under(room) => {
      (x, y) = spot_of(mobile, leans, room)
      (x, y + mobile.pieces[room].kind.height + piece.rope)
    }
    :left(beam) | :right(beam) => {
      (x, y) = spot_of(mobile, leans, beam)
      (span, knot, lean) = (mobile.pieces[beam].span, mobile.pieces[beam].knot, leans[beam])
      arm = (if piece.hook is :right(_) { span } else { 0 }) - span * knot / 100
      (x + arm * run_at(lean) / 1000, y + arm * lean / 1000 + piece.rope)
    }
  }
}

// How far a leaning beam reaches across, in thousandths of its length.
spec fn run_at(lean: Int) -> Int {
  if -1000 <= lean <= 1000 { (1_000_000 - lean * lean).isqrt() } else { 0 }
}

pub spec fn are_placed(mobile: Mobile, leans: [Int], spots: [Point]) -> Bool {
  leans.size == mobile.pieces.size
    and spots.size == mobile.pieces.size
    and every at, spot in spots { (spot.x, spot.y) == spot_of(mobile, leans, at) }
}

pub spec fn is_hung(mobile: Mobile, pose: Pose) -> Bool {
  are_placed(mobile, pose.leans, pose.spots)
}

pub fn Pose.new(mobile: Mobile, take leans: List<Int>) -> Pose {
  proved require leans.size == mobile.pieces.size
  claim result.leans == leans and is_hung(mobile, result)

  var pose = Pose { leans, spots: [] }
  for at, piece in mobile.pieces {
    invariant pose.leans == old leans and pose.spots.size == at
    invariant every done, spot in pose.spots {
      (spot.x, spot.y) == spot_of(mobile, pose.leans, done)
    }

    spot = pose.hook_point(mobile, piece.hook).moved(0, piece.rope)
    pose.spots.push(spot)
  }

  pose
}

pub fn Pose.hook_point(self, mobile: Mobile, hook: Hook) -> Point {
  at = hook.holder() else return Point {}
  holder = mobile.pieces[at]
  match hook {
    :left(_) => along_beam(@spots[at], @leans[at], -left_arm(holder))
    :right(_) => along_beam(@spots[at], @leans[at], holder.span - left_arm(holder))
    else => @spots[at].moved(0, holder.kind.height)
  }
}

pub fn left_arm(beam: Piece) -> Int { beam.span * beam.knot / 100 }

fn along_beam(knot: Point, lean: Int, distance: Int) -> Point {
  run = max(full_lean * full_lean - lean * lean, 0).isqrt()
  knot.moved(distance * run / full_lean, distance * lean / full_lean)
}

pub fn degrees(lean: Int) -> F64 { (F64(lean) / F64(full_lean)).asin().to_degrees() }

// In a minute, a lean closes a third of its gap, rounded up so that it does arrive.
pub spec fn a_minute_nearer(lean: Int, resting: Int) -> Int {
  // It never stops short of its rest, or swings past.
  claim if lean == resting { result == lean }
  claim if lean < resting { lean < result <= resting }
  claim if lean > resting { resting <= result < lean }

  if lean < resting { lean + (resting - lean + 2) / 3 } else { lean - (lean - resting + 2) / 3 }
}

// The leans a minute later.
pub fn swung_toward(leans: [Int], resting: [Int]) -> List<Int> {
  claim result.size == leans.size
  claim every at, lean in result { lean == a_minute_nearer(leans[at], resting[at]) }

  List.filled_by(leans.size, at => {
    gap = resting[at] - leans[at]
    leans[at] + if gap > 0 { gap.ceil_div(3) } else { gap.floor_div(3) }
  })
}
