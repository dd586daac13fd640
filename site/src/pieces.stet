// The things that can be hung. Lengths are in centimeters, and weights in kilograms.

pub const resident_weight = 60

pub table Kind | title: Str   | weight: Int | beds: Int | floors: Int | width: Int | height: Int {
  beam         | "Beam"       | 40          | 0         | 0           | 0          | 0
  cell         | "Cell"       | 600         | 2         | 1           | 400        | 380
  garden       | "Garden"     | 900         | 0         | 1           | 560        | 380
  refectory    | "Refectory"  | 1100        | 0         | 1           | 640        | 420
  tower        | "Bell tower" | 1000        | 0         | 2           | 400        | 940
  stone        | "Stone"      | 300         | 0         | 0           | 160        | 170
}

pub fn Kind.is_room(self) -> Bool { @floors > 0 }

// What a piece adds to the kite's burden. A cell brings the residents who sleep in it.
pub fn Kind.burden(self) -> Int { @weight + @beds * resident_weight }

// The kite has one hook, a beam has one at each end, and anything else has one underneath. The
// number is that piece's position in the mobile.
pub type Hook = kite | left(Int) | right(Int) | under(Int)

pub fn Hook.holder(self) -> Int? {
  match self {
    :kite => none
    :left(holder) | :right(holder) | :under(holder) => holder
  }
}

const shortest_rope = 100
const longest_rope = 2000
const shortest_span = 400
const longest_span = 3600
const leftmost_knot = 10
const rightmost_knot = 90

pub type Rope = Int where shortest_rope <= it <= longest_rope
pub type Span = Int where shortest_span <= it <= longest_span

// Where a beam's rope is tied, in hundredths of the way from its left end.
pub type Knot = Int where leftmost_knot <= it <= rightmost_knot

// Every piece hangs by a rope of its own. Only a beam has a use for `span` and `knot`.
pub data Piece { kind: Kind, hook: Hook, rope: Rope = 200, span: Span = 800, knot: Knot = 50 }

// What hangs under a room begins on the shortest rope, which makes a tier that a tower can join.
pub fn new_piece(kind: Kind, hook: Hook) -> Piece {
  if hook is :under(_) { Piece { kind, hook, rope: shortest_rope } } else { Piece { kind, hook } }
}

// What can be adjusted. A slider, a drag, an arrow key and a suggestion all go in whole steps.
pub table Setting | title: Str | least: Int    | most: Int      | step: Int {
  rope            | "Rope"     | shortest_rope | longest_rope   | 10
  span            | "Span"     | shortest_span | longest_span   | 10
  knot            | "Knot"     | leftmost_knot | rightmost_knot | 1
}

pub fn Setting.of(self, piece: Piece) -> Int {
  match self {
    :rope => piece.rope
    :span => piece.span
    :knot => piece.knot
  }
}

pub fn Kind.settings(self) -> List<Setting> {
  if self == :beam { Setting.all } else { [:rope] }
}
