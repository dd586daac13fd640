fn beam_and_cell(lift: Int) -> Mobile {
  Mobile.of(lift, [Piece { kind: :beam, hook: :kite }, Piece { kind: :cell, hook: :left(0) }])
}

test "a cell's two residents count against the lift" {
  expect beam_and_cell(760).spare_lift() == 0
  expect beam_and_cell(759) fails Refusal.too_heavy(1)
}

test "a room that would exceed the lift is refused, and one that just fits is hung" {
  var mobile = beam_and_cell(1660)
  expect mobile.hang(Piece { kind: :tower, hook: :right(0) }) fails Refusal.too_heavy(100)
  expect mobile == beam_and_cell(1660)
  mobile.hang(Piece { kind: :garden, hook: :right(0) })
  expect mobile.burden() == 1660
}

test "a piece needs a hook that exists and is free" {
  hook: Hook = each(:kite, :left(0), :under(0), :right(1), :under(2), :left(-1))
  var mobile = beam_and_cell(9000)
  expect mobile.hang(Piece { kind: :stone, hook }) fails Refusal.no_free_hook
}

expect Mobile(0).free_hooks() == [Hook.kite]
expect beam_and_cell(9000).free_hooks() == [Hook.right(0), Hook.under(1)]
