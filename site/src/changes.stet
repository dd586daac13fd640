// The changes that a player can make. Each hangs the mobile afresh, so its rules check them all.
import ./mobile { Mobile }
import ./pieces { Hook, Kind, Knot, Piece, Setting }
import ./pose { resting_lean }
import ./loads { hangs_from, load_on, rope_loads }

// Where a new piece could go. A beam can also go on a hook that's in use.
pub fn hooks_for(mobile: Mobile, kind: Kind) -> List<Hook> {
  if kind != :beam { return mobile.free_hooks() }
  mobile.pieces.map(piece => piece.hook) + mobile.free_hooks()
}

// If a beam goes on a hook that's in use, what hung there moves to the beam's left end.
pub fn with_piece(mobile: Mobile, piece: Piece) -> Mobile {
  claim if succeeds { result.lift == mobile.lift }
  claim if succeeds { result.burden() == mobile.burden() + piece.kind.burden() }
  claim if succeeds and mobile.is_free(piece.hook) { result.pieces == mobile.pieces + [piece] }

  // Under a beam that's inserted, every piece keeps its settings, and all but one their hooks.
  claim if succeeds and mobile.piece_on(piece.hook) is some(taken) {
    result.pieces.size == mobile.pieces.size + 1
      and result.pieces[taken] == piece
      and every was, other in mobile.pieces {
        hook: Hook = if was == taken { :left(taken) } else { hook_after(other.hook, taken) }
        result.pieces[position_after(was, taken)] == Piece { ..other, hook }
      }
  }

  // On any hook that's offered for it, a piece is refused exactly when it's too heavy.
  spec is_offered = mobile.is_free(piece.hook)
    or (piece.kind == :beam and any other in mobile.pieces { other.hook == piece.hook })
  claim succeeds == (is_offered and mobile.burden() + piece.kind.burden() <= mobile.lift)

  at = mobile.piece_on(piece.hook) else return Mobile.of(mobile.lift, mobile.pieces + [piece])
  var pieces = mobile.pieces.map(other => {
    rehooked(other, holder => if holder >= at { holder + 1 } else { holder })
  })

  pieces[at].hook = :left(at)
  pieces.insert(at, piece)
  Mobile.of(mobile.lift, pieces)
}

// Where a piece is in the mobile, once a beam has been inserted at another position.
spec fn position_after(at: Int, inserted: Int) -> Int {
  if at < inserted { at } else { at + 1 }
}

spec fn hook_after(hook: Hook, inserted: Int) -> Hook {
  match hook {
    :kite => :kite
    :left(at) => :left(position_after(at, inserted))
    :right(at) => :right(position_after(at, inserted))
    :under(at) => :under(position_after(at, inserted))
  }
}

// Takes a piece down, with everything that hangs from it.
pub fn without_piece(mobile: Mobile, unwanted: Int) -> Mobile {
  claim result.lift == mobile.lift
  claim result.burden() == burden_apart_from(mobile, unwanted, mobile.pieces.size)

  var kept = List<Piece>(), new_positions = Map<Int, Int>()
  for at, piece in mobile.pieces {
    invariant every other: Int {
      new_positions.has(other) == (0 <= other < at and not hangs_from(mobile, other, unwanted))
    }

    invariant kept.sum(other => other.kind.burden()) == burden_apart_from(mobile, unwanted, at)

    has_lost_holder = piece.hook.holder() is some(holder) and not new_positions.has(holder)
    if at == unwanted or has_lost_holder { continue }
    new_positions[at] = kept.size
    kept.push(
      rehooked(piece, holder => new_positions.get(holder) else panic("its holder was kept"))
    )
  }

  Mobile.of(mobile.lift, kept) catch _ { panic("a part of a sound mobile is sound") }
}

// The burden of those of the first `count` pieces that don't hang from `top`.
pub spec fn burden_apart_from(mobile: Mobile, top: Int, count: Int) -> Int {
  require 0 <= count <= mobile.pieces.size

  range_list(0, count).sum(at => {
    if hangs_from(mobile, at, top) { 0 } else { mobile.pieces[at].kind.burden() }
  })
}

// The positions of a piece and of all that hangs from it, in order.
fn branch_of(mobile: Mobile, top: Int) -> List<Int> {
  claim result.size == branch_count(mobile, top, mobile.pieces.size)
  claim every rank, at in result {
    0 <= at < mobile.pieces.size
      and hangs_from(mobile, at, top)
      and rank == branch_count(mobile, top, at)
  }

  claim every at in 0..mobile.pieces.size {
    if hangs_from(mobile, at, top) { result.get(branch_count(mobile, top, at)) == at }
  }

  claim result.sum(at => mobile.pieces[at].kind.burden())
    == mobile.burden() - burden_apart_from(mobile, top, mobile.pieces.size)

  var branch = List<Int>()
  for at, piece in mobile.pieces {
    invariant branch.size == branch_count(mobile, top, at)
    invariant every rank, other in branch {
      0 <= other < at
        and hangs_from(mobile, other, top)
        and rank == branch_count(mobile, top, other)
    }

    invariant every other in 0..at {
      if hangs_from(mobile, other, top) { branch.get(branch_count(mobile, top, other)) == other }
    }

    invariant branch.sum(other => mobile.pieces[other].kind.burden())
      == mobile.pieces[..at].sum(other => other.kind.burden()) - burden_apart_from(mobile, top, at)

    if at == top or (piece.hook.holder() is some(holder) and branch.has(holder)) { branch.push(at) }
  }

  branch
}

// How many of the first `count` pieces are `top`, or hang from it.
spec fn branch_count(mobile: Mobile, top: Int, count: Int) -> Int {
  range_list(0, count).count(at => hangs_from(mobile, at, top))
}

// What a copy of a piece, with all that hangs from it, would add to the kite's burden.
pub fn copy_burden(mobile: Mobile, top: Int) -> Int {
  claim result == mobile.burden() - burden_apart_from(mobile, top, mobile.pieces.size)

  branch_of(mobile, top).sum(at => mobile.pieces[at].kind.burden())
}

// Hangs a copy of a piece, and of all that hangs from it, on a free hook.
pub fn with_copy(mobile: Mobile, top: Int, hook: Hook) -> Mobile {
  require 0 <= top < mobile.pieces.size

  // Nothing that was there is disturbed.
  claim if succeeds {
    result.lift == mobile.lift and result.pieces[..mobile.pieces.size] == mobile.pieces
  }

  // The copy is whole and exact, and nothing else is added.
  claim if succeeds {
    result.pieces.size == mobile.pieces.size + branch_count(mobile, top, mobile.pieces.size)
      and every at, original in mobile.pieces {
        if hangs_from(mobile, at, top) {
          result.pieces[copy_position(mobile, top, at)] == Piece {
            ..original,
            hook: if at == top { hook } else { copy_hook(mobile, top, original.hook) },
          }
        }
      }
  }

  // On a free hook, it's refused exactly when it's too heavy. On any other, it always is.
  claim succeeds
    == (mobile.is_free(hook) and mobile.burden() + copy_burden(mobile, top) <= mobile.lift)
  claim if succeeds {
    result.burden() == mobile.burden() + copy_burden(mobile, top)
  }

  originals = branch_of(mobile, top)
  copies = originals.map(at => {
    if at == top { return Piece { ..mobile.pieces[top], hook } }
    rehooked(mobile.pieces[at], holder => {
      mobile.pieces.size + (originals.find(holder) else panic("its holder is copied too"))
    })
  })

  // The copies weigh what their originals do.
  prove copies.map(piece => piece.kind.burden())
    == originals.map(at => mobile.pieces[at].kind.burden())
  prove (mobile.pieces + copies).sum(piece => piece.kind.burden())
    == mobile.burden() + copy_burden(mobile, top)

  // Each copy but the top one hangs from an earlier copy, and no hook is used twice.
  prove every rank, at in originals {
    at == top
      or (mobile.pieces[at].hook.holder() is some(holder)
        and 0 <= branch_count(mobile, top, holder) < rank
        and originals[branch_count(mobile, top, holder)] == holder)
  }

  prove if mobile.is_free(hook) {
    every later in 0..copies.size {
      every earlier in 0..later { copies[earlier].hook != copies[later].hook }
    }
  }

  prove if mobile.is_free(hook) {
    every piece in copies {
      every other in mobile.pieces { piece.hook != other.hook }
    }
  }

  // The top one is hung first, so its hook has to be one that was there.
  prove originals[0] == top
  prove (mobile.pieces + copies)[mobile.pieces.size].hook == hook
  Mobile.of(mobile.lift, mobile.pieces + copies)
}

// The copies come last, in their originals' order.
spec fn copy_position(mobile: Mobile, top: Int, original: Int) -> Int {
  mobile.pieces.size + branch_count(mobile, top, original)
}

// The same hook, on the copy of its holder.
spec fn copy_hook(mobile: Mobile, top: Int, hook: Hook) -> Hook {
  match hook {
    :kite => :kite
    :left(at) => :left(copy_position(mobile, top, at))
    :right(at) => :right(copy_position(mobile, top, at))
    :under(at) => :under(copy_position(mobile, top, at))
  }
}

fn rehooked(piece: Piece, renumber: fn(Int) -> Int) -> Piece {
  hook: Hook = match piece.hook {
    :kite => :kite
    :left(holder) => :left(renumber(holder))
    :right(holder) => :right(renumber(holder))
    :under(holder) => :under(renumber(holder))
  }

  Piece { ..piece, hook }
}

// The same kite, with the same pieces on the same hooks. Only ropes, spans and knots may differ.
pub spec fn is_adjusted(before: Mobile, after: Mobile) -> Bool {
  after.lift == before.lift
    and after.pieces.size == before.pieces.size
    and every at, piece in after.pieces {
      piece.kind == before.pieces[at].kind and piece.hook == before.pieces[at].hook
    }
}

// A value that's out of range stops at its limit, as a drag should.
pub fn with_setting(mobile: Mobile, at: Int, setting: Setting, value: Int) -> Mobile {
  require 0 <= at < mobile.pieces.size
  claim never panics
  claim is_adjusted(mobile, result) and result.beds() == mobile.beds()
  claim every other, piece in mobile.pieces { other == at or result.pieces[other] == piece }
  claim every other: Setting {
    other == setting or other.of(result.pieces[at]) == other.of(mobile.pieces[at])
  }

  claim match setting {
    :rope => result.pieces[at].rope == value.clamp(100, 2000)
    :span => result.pieces[at].span == value.clamp(400, 3600)
    :knot => result.pieces[at].knot == value.clamp(10, 90)
  }

  within = value.clamp(setting.least, setting.most)
  var pieces = mobile.pieces
  match setting {
    :rope => pieces[at].rope = within
    :span => pieces[at].span = within
    :knot => pieces[at].knot = within
  }

  Mobile.of(mobile.lift, pieces) catch _ { panic("no setting changes a hook or a weight") }
}

// The knot at which a beam would be nearest to level, with the residents in these rooms.
pub fn levelest_knot(mobile: Mobile, beam: Int, whereabouts: [Int]) -> Knot {
  loads = rope_loads(mobile, whereabouts)
  (left, right) = (load_on(mobile, loads, :left(beam)), load_on(mobile, loads, :right(beam)))
  var best: Knot = Setting.knot.least
  for knot in Setting.knot.least..=Setting.knot.most {
    if resting_lean(left, right, knot).abs() < resting_lean(left, right, best).abs() { best = knot }
  }

  best
}
