// Monasteries of any shape, for the tests to draw. Pieces that are hung wholly at random almost
// never make a bridge, so these are then roughly tuned, as a player would tune them.
import random { Rng }
import ./bridges { depth_of, doorway, nearby_links, storey_height }
import ./changes { hooks_for, levelest_knot, with_piece, with_setting }
import ./day { Day }
import ./mobile { Mobile }
import ./pieces { Hook, Kind, Piece }
import ./plans { mobile_from }
import ./report { Report }
import ./scene { Scene, whereabouts }

const kinds: List<Kind> = [:cell, :cell, :cell, :garden, :garden, :refectory, :tower, :stone]

pub fn from_link(plan: Str, lift: Int = 12_000) -> Mobile {
  mobile_from(plan, lift) else panic("the plan is sound")
}

pub fn report_for(plan: Str) -> Report { Report(Day(from_link(plan))) }

pub fn drawn_monastery(seed: Int) -> Mobile {
  var rng = random.new(seed)
  on_tiers(spread_out(drawn_tree(edit rng), edit rng), edit rng)
}

// A drawn monastery's own stones are seldom near a bridge. This one hangs from a new beam above it
// all, which leaves the bridges as they were, and is aimed roughly at the widest of them.
pub fn with_stone_near_a_bridge(seed: Int) -> Mobile {
  var rng = random.new(seed)
  beam = Piece { kind: :beam, hook: :kite, span: 400, knot: 10 }
  raised = with_piece(drawn_monastery(seed), beam) catch _ { panic("a beam fits") }
  mobile = hung(raised, :stone, :right(0))
  pose = Scene.at_dawn(mobile).pose
  link =
    nearby_links(mobile, pose).max_by(it => it.gap(mobile, pose.spots).across) else return mobile
  (door, stone) = (doorway(mobile, pose.spots, link.west, 1), mobile.pieces.size - 1)
  across = door.x + link.gap(mobile, pose.spots).across / 2 - pose.spots[stone].x
  reaching = with_setting(mobile, 0, :span, beam.span + across + rng.between(-60, 60))

  // It's about at the top or the bottom of the walkway, where the day's tilt matters.
  edge = if rng.chance(0.5) { door.y } else { door.y - 150 - Kind.stone.height }
  down = edge - Scene.at_dawn(reaching).pose.spots[stone].y
  with_setting(reaching, stone, :rope, mobile.pieces[stone].rope + down + rng.between(-50, 50))
}

// Whatever these pieces come to, with no tuning, under the largest kite.
pub fn wild_monastery(steps: [(Piece, u8)]) -> Mobile {
  var mobile = Mobile(12_000)
  for (piece, choice) in steps {
    hooks = hooks_for(mobile, piece.kind)
    hook = hooks[Int(choice) % hooks.size]
    mobile = with_piece(mobile, Piece { ..piece, hook }) catch _ { continue }
  }

  mobile
}

// After the first cell, each room goes under a piece, or beside one on a new beam.
fn drawn_tree(edit rng: Rng) -> Mobile {
  var mobile = Mobile.of(12_000, [Piece { kind: :cell, hook: :kite }]) catch _ { panic("it fits") }
  for _ in 0..rng.between(2, 8) {
    kind = kinds[rng.below(kinds.size)]
    at = rng.below(mobile.pieces.size)
    if mobile.is_free(:under(at)) and rng.chance(0.5) {
      mobile = hung(mobile, kind, :under(at))
    } else {
      mobile = hung(hung(mobile, :beam, mobile.pieces[at].hook), kind, :right(at))
      if rng.chance(0.5) { mobile = turned_round(mobile, at) }
    }
  }

  mobile
}

fn hung(mobile: Mobile, kind: Kind, hook: Hook) -> Mobile {
  with_piece(mobile, Piece { kind, hook, rope: 100 }) catch _ { panic("nine rooms fit") }
}

fn turned_round(mobile: Mobile, beam: Int) -> Mobile {
  Mobile.of(mobile.lift, mobile.pieces.map(piece => {
    if piece.hook == :left(beam) { return Piece { ..piece, hook: :right(beam) } }
    if piece.hook == :right(beam) { Piece { ..piece, hook: :left(beam) } } else { piece }
  })) catch _ {
    panic("both ends were in use")
  }
}

// Makes each beam nearly level, and about long enough to keep its two sides a bridge apart.
fn spread_out(tree: Mobile, edit rng: Rng) -> Mobile {
  in_bed = whereabouts(Scene.at_dawn(tree).residents)
  var mobile = tree
  var reaches = tree.pieces.map(piece => (piece.kind.width / 2, piece.kind.width / 2))
  for at, piece in reverse tree.pieces {
    if piece.kind != :beam { continue }
    left = reaches[tree.piece_on(:left(at)) else panic("no end is bare")]
    right = reaches[tree.piece_on(:right(at)) else panic("no end is bare")]
    span = left.1 + rng.between(20, 420) + right.0
    knot = levelest_knot(tree, at, in_bed) + rng.between(-2, 2)
    mobile = with_setting(with_setting(mobile, at, :span, span), at, :knot, knot)
    reaches[at] = (span * knot / 100 + left.0, span * (100 - knot) / 100 + right.1)
  }

  mobile
}

// Lets each room down until its floor is close to a tier.
fn on_tiers(spread: Mobile, edit rng: Rng) -> Mobile {
  var mobile = spread
  for at, piece in spread.pieces {
    if not piece.kind.is_room() { continue }
    floor = Scene.at_dawn(mobile).pose.spots[at].y + depth_of(piece.kind, 0)
    tier = max(floor - 30, 3 * storey_height).ceil_div(storey_height) * storey_height
    mobile = with_setting(mobile, at, :rope, piece.rope + tier - floor + rng.between(-35, 35))
  }

  mobile
}

// A test of the bridges would pass on monasteries in which nobody crossed one.
test "the drawn monasteries are busy, on lower tiers and in belfries too" {
  set_time_limit(120s)
  var busy_days = 0, from_lower_tiers = 0, from_belfries = 0, most_at_once = 0
  for seed in 0..100 {
    day = Day(drawn_monastery(seed))
    var is_busy = false
    for minute in day.changes() {
      residents = day.scenes[minute].residents
      most_at_once = max(most_at_once, residents.count(other => other.place is :crossing(_, _)))
      for resident in residents {
        :crossing(passage, 0) = resident.place else continue
        is_busy = true
        if day.mobile.pieces[passage.from().room].hook is :under(_) { from_lower_tiers += 1 }
        if passage.from().level == 1 { from_belfries += 1 }
      }
    }

    if is_busy { busy_days += 1 }
  }

  expect busy_days >= 75 and most_at_once >= 3
  expect from_lower_tiers >= 20 and from_belfries >= 20
}
