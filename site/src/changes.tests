import ./mobile { Refusal }
import ./monasteries { from_link, wild_monastery }
import ./plans { plan_of }
import ./scene { Scene }

fn branching(lift: Int = 9000) -> Mobile {
  Mobile.of(lift, [
    Piece { kind: :beam, hook: :kite },
    Piece { kind: :cell, hook: :left(0) },
    Piece { kind: :beam, hook: :right(0) },
    Piece { kind: :stone, hook: :under(1) },
    Piece { kind: :garden, hook: :right(2) },
  ])
}

fn outline(mobile: Mobile) -> List<(Kind, Hook)> {
  mobile.pieces.map(piece => (piece.kind, piece.hook))
}

test "taking a piece down takes what hangs from it, and leaves the rest on their hooks" {
  expect outline(without_piece(branching(), 1))
    == [(Kind.beam, Hook.kite), (:beam, :right(0)), (:garden, :right(1))]
  expect outline(without_piece(branching(), 2))
    == [(Kind.beam, Hook.kite), (:cell, :left(0)), (:stone, :under(1))]
  expect without_piece(branching(), 0) == Mobile(9000)
}

test "a beam on a hook that's in use takes over what hung there" {
  expect outline(with_piece(branching(), Piece { kind: :beam, hook: :left(0) })) == [
    (Kind.beam, Hook.kite),
    (:beam, :left(0)),
    (:cell, :left(1)),
    (:beam, :right(0)),
    (:stone, :under(2)),
    (:garden, :right(3)),
  ]
}

test "only a beam can take over a hook that's in use, and only if the kite can lift it" {
  expect with_piece(branching(), Piece { kind: :cell, hook: :left(0) }) fails Refusal.no_free_hook
  expect with_piece(branching(2030), Piece { kind: :beam, hook: :kite }) fails Refusal.too_heavy(10)
}

test "a piece adds its own weight, and taking one down sheds its rope's load" (
  steps: List<(Kind, u8)>,
) {
  var mobile = Mobile(1_000_000)
  for (kind, choice) in steps {
    hooks = hooks_for(mobile, kind)
    grown = with_piece(mobile, Piece { kind, hook: hooks[Int(choice) % hooks.size] })
    expect grown.burden() == mobile.burden() + kind.burden()
    mobile = grown
  }

  in_bed = Scene.at_dawn(mobile).residents.map(resident => resident.home)
  for at, load in rope_loads(mobile, in_bed) {
    expect without_piece(mobile, at).burden() == mobile.burden() - load
  }
}

test "a setting stops at its limits" {
  expect with_setting(branching(), 1, :rope, -5).pieces[1].rope == 100
  expect with_setting(branching(), 2, :span, 99_999).pieces[2].span == 3600
  expect with_setting(branching(), 0, :knot, 37).pieces[0].knot == 37
}

// The right end bears 960 of 2,000 kg while both are in bed, and 1,080 once they're in the garden.
expect levelest_knot(branching(), 0, [1, 1]) == 48 and levelest_knot(branching(), 0, [4, 4]) == 54

// The way down to a piece from the kite, which doesn't depend on how the pieces are numbered.
fn path_to(mobile: Mobile, at: Int) -> Text { path_to_hook(mobile, mobile.pieces[at].hook) }

fn path_to_hook(mobile: Mobile, hook: Hook) -> Text {
  match hook {
    :kite => ""
    :left(holder) => path_to(mobile, holder) + "l"
    :right(holder) => path_to(mobile, holder) + "r"
    :under(holder) => path_to(mobile, holder) + "u"
  }
}

fn by_path(mobile: Mobile) -> List<(Text, Piece)> {
  List.filled_by(mobile.pieces.size, at => {
    (path_to(mobile, at), Piece { ..mobile.pieces[at], hook: :kite })
  })
}

test "what isn't taken down keeps its place and its settings" (steps: List<(Piece, u8)>) {
  mobile = wild_monastery(steps)
  before = by_path(mobile)
  for at, unwanted in before {
    expect by_path(without_piece(mobile, at))
      == before.filter(other => not other.0.starts_with(unwanted.0))
  }
}

test "a copy's pieces come last, in their originals' order, though others lay between those" {
  plan = "beam.kite.200.1400.50_beam.left0.157.803.45_garden.right0.600_stone.right1.250_"
    + "tower.under2.120_cell.left1.400_refectory.under5.110"
  copied = with_copy(from_link(plan), 1, :under(4))
  expect plan_of(copied)
    == plan + "_beam.under4.157.803.45_stone.right7.250_cell.left7.400_refectory.under9.110"
  expect Scene.at_dawn(copied).residents.map(resident => resident.home) == [5, 5, 9, 9]
}

test "a copy needs a free hook, even if it's of a beam, and the lift for all of it" {
  for hook in [Hook.kite, :left(0), :right(2), :under(0), :under(5)] {
    expect with_copy(branching(), 2, hook) fails Refusal.no_free_hook
  }

  // The cell, its two residents and the stone beneath it weigh 1,020 kg.
  expect copy_burden(branching(), 1) == 1020
  expect with_copy(branching(3020), 1, :left(2)).spare_lift() == 0
  expect with_copy(branching(3019), 1, :left(2)) fails Refusal.too_heavy(1)
}

test "a copy is its original over again, on any free hook" (steps: List<(Piece, u8)>, choice: u8) {
  mobile = Mobile.of(24_000, wild_monastery(steps).pieces)
  (before, hooks) = (by_path(mobile), mobile.free_hooks())
  for top, original in before {
    hook = hooks[(top + Int(choice)) % hooks.size]
    copies = before.filter_map(((path, piece)) => {
      (path_to_hook(mobile, hook) + (try path.strip_prefix(original.0)), piece)
    })

    expect by_path(with_copy(mobile, top, hook)) == before + copies
    expect copy_burden(mobile, top) == copies.sum(it => it.1.kind.burden())
  }
}
