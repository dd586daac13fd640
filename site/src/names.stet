// What the page calls things.
import ./mobile { Mobile }

// A piece has a number only if there are others of its kind.
pub fn piece_name(mobile: Mobile, at: Int) -> Text {
  kind = mobile.pieces[at].kind
  if mobile.pieces.count(piece => piece.kind == kind) == 1 { return kind.title }
  "{kind.title} {mobile.pieces[..at].count(piece => piece.kind == kind) + 1}"
}
