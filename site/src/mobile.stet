// The mobile is all that hangs from the kite. Only this file can make or change one.
import ./pieces { Hook, Kind, Piece }

pub type Refusal = no_free_hook | too_heavy(excess: Int)

pub type Mobile { pub readonly lift: Int, pub readonly pieces: List<Piece> }
  // The pieces and all their residents never weigh more than the kite can lift.
  claim @pieces.sum(piece => piece.kind.burden()) <= @lift
  // Each piece hangs from the kite or from a hook of an earlier piece, so nothing floats.
  claim every at, piece in @pieces { has_hook(@pieces[..at], piece.hook) }
  // No two pieces share a hook.
  claim every later in 0..@pieces.size {
    every earlier in 0..later { @pieces[earlier].hook != @pieces[later].hook }
  }

fn has_hook(pieces: [Piece], hook: Hook) -> Bool {
  match hook {
    :kite => true
    :left(at) | :right(at) => 0 <= at < pieces.size and pieces[at].kind == :beam
    :under(at) => 0 <= at < pieces.size and pieces[at].kind != :beam
  }
}

pub fn Mobile.new(lift: Size) -> Mobile { Mobile { lift, pieces: [] } }

// Whether these pieces would keep a mobile's three rules.
pub spec fn can_hang(lift: Int, pieces: [Piece]) -> Bool {
  pieces.sum(piece => piece.kind.burden()) <= lift and every at, piece in pieces {
    has_hook(pieces[..at], piece.hook)
      and every earlier in 0..at { pieces[earlier].hook != piece.hook }
  }
}

// Hangs the pieces in order, and fails at the first that's refused.
pub fn Mobile.of(lift: Int, pieces: [Piece]) -> Mobile {
  require lift >= 0
  claim succeeds == can_hang(lift, pieces)
  claim if succeeds { result.lift == lift and result.pieces == pieces }

  var mobile = Mobile { lift, pieces: [] }
  for piece in pieces { mobile.hang(piece) }
  mobile
}

pub fn Mobile.burden(self) -> Int {
  // This is spelled out, since the claims about the lift all rely on it.
  claim result == @pieces.sum(piece => piece.kind.weight + piece.kind.beds * 60)

  @pieces.sum(piece => piece.kind.burden())
}

pub fn Mobile.spare_lift(self) -> Int { @lift - @burden() }

pub fn Mobile.is_free(self, hook: Hook) -> Bool {
  claim result == (has_hook(@pieces, hook) and not any piece in @pieces { piece.hook == hook })

  has_hook(@pieces, hook) and @pieces.all(piece => piece.hook != hook)
}

pub fn Mobile.hang(edit self, piece: Piece) {
  claim succeeds == old (@is_free(piece.hook) and @burden() + piece.kind.burden() <= @lift)
  claim if succeeds { @pieces == old @pieces + [piece] and @lift == old @lift }
  claim if fails { identical(self, old self) }

  if not @is_free(piece.hook) { fail Refusal.no_free_hook }
  excess = piece.kind.burden() - @spare_lift()
  if excess > 0 { fail Refusal.too_heavy(excess) }
  @pieces.push(piece)
}

pub fn Mobile.free_hooks(self) -> List<Hook> {
  var hooks: List<Hook> = [:kite]
  for at, piece in @pieces {
    if piece.kind == :beam { hooks.extend([:left(at), :right(at)]) } else { hooks.push(:under(at)) }
  }

  hooks.filter(hook => @is_free(hook))
}

// The position of the piece that hangs on this hook.
pub fn Mobile.piece_on(self, hook: Hook) -> Int? { @pieces.find_where(piece => piece.hook == hook) }

pub fn Mobile.has(self, kind: Kind) -> Bool { @pieces.any(piece => piece.kind == kind) }

pub fn Mobile.beds(self) -> Int { @pieces.sum(piece => piece.kind.beds) }
