import ./changes { hooks_for, with_piece }

test "a plan reads back as the mobile that it was written from" (steps: List<(Piece, u8)>) {
  var mobile = Mobile(1_000_000)
  for (shape, choice) in steps {
    hooks = hooks_for(mobile, shape.kind)
    hook = hooks[Int(choice) % hooks.size]
    room = Piece { kind: shape.kind, hook, rope: shape.rope }
    mobile = with_piece(mobile, if shape.kind == :beam { Piece { ..shape, hook } } else { room })
  }

  expect mobile_from(plan_of(mobile), mobile.lift) == mobile
}

test "a plan that's garbled or breaks a rule isn't read" {
  expect mobile_from("cell.kite.200", 720) is not none
  plan = each(
    "cell.kite",
    "cell.kite.99",
    "cell.kite.200.800",
    "barn.kite.200",
    "beam.kite.200.800",
    "beam.kite.200.800.95",
    "cell.under0.200",
    "stone.kite.200_stone.kite.200",
    "garden.kite.200",
    "_",
  )
  expect mobile_from(plan, 720) is none
}
