import ./pieces { Piece }

// A cell with a stone under it is on the left. On the right, a second beam holds two rooms.
fn branching() -> Mobile {
  Mobile.of(9000, [
    Piece { kind: :beam, hook: :kite },
    Piece { kind: :cell, hook: :left(0) },
    Piece { kind: :beam, hook: :right(0) },
    Piece { kind: :garden, hook: :left(2) },
    Piece { kind: :stone, hook: :under(1) },
    Piece { kind: :tower, hook: :right(2) },
  ])
}

test "a resident's weight moves from rope to rope as they do" {
  expect rope_loads(branching(), [1, 1]) == [3000, 1020, 1940, 900, 300, 1000]
  expect rope_loads(branching(), [1, 3]) == [3000, 960, 2000, 960, 300, 1000]
  expect rope_loads(branching(), [5, 3]) == [3000, 900, 2060, 960, 300, 1060]
}

expect rope_loads(Mobile(0), []) == []
