// A plan is a mobile's pieces, written briefly enough for a link. Each piece is its kind, its hook
// and its rope, and a beam adds its span and its knot: "beam.kite.200.800.55_cell.left0.400".
import ./mobile { Mobile }
import ./pieces { Hook, Kind, Knot, Piece, Rope, Span }

pub fn plan_of(mobile: Mobile) -> Text { mobile.pieces.map(piece_text).join("_") }

fn piece_text(piece: Piece) -> Text {
  hook = match piece.hook {
    :kite => "kite"
    :left(holder) => "left{holder}"
    :right(holder) => "right{holder}"
    :under(holder) => "under{holder}"
  }

  shape = if piece.kind == :beam { ".{piece.span}.{piece.knot}" } else { "" }
  "{piece.kind.name}.{hook}.{piece.rope}{shape}"
}

// This is none if the plan is garbled, or if a kite with this lift would refuse any of it.
pub fn mobile_from(plan: Str, lift: Int) -> Mobile? {
  claim if result is some(mobile) { mobile.lift == lift }

  var pieces = List<Piece>()
  if not plan.is_empty() {
    for text in plan.split('_') { pieces.push(try read_piece(text)) }
  }

  Mobile.of(lift, pieces) catch _ { return none }
}

fn read_piece(text: Str) -> Piece? {
  fields = text.split('.').list()
  [kind, hook, rope, ..] = fields else return none
  piece = Piece {
    kind: try Kind.from_name(kind),
    hook: try read_hook(hook),
    rope: try Rope.of(try rope.to_int()),
  }

  if piece.kind != :beam {
    return if fields.size == 3 { piece } else { none }
  }

  [_, _, _, span, knot] = fields else return none
  Piece { ..piece, span: try Span.of(try span.to_int()), knot: try Knot.of(try knot.to_int()) }
}

fn read_hook(text: Str) -> Hook? {
  if text.strip_prefix("left") is some(holder) { return :left(try holder.to_int()) }
  if text.strip_prefix("right") is some(holder) { return :right(try holder.to_int()) }
  if text.strip_prefix("under") is some(holder) { return :under(try holder.to_int()) }
  if text == "kite" { :kite } else { none }
}
