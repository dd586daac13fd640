import ./monasteries { from_link }
import ./plans { plan_of }

fn seesaw() -> Mobile {
  from_link("beam.kite.200.1000.25_cell.left0.300_garden.right0.400_stone.under1.100")
}

fn after_drag(at: Int, axis: Axis, distance: F64) -> Text {
  plan_of(dragged(seesaw(), at, axis, distance))
}

expect after_drag(2, :upright, 47.0).contains("garden.right0.450")
expect after_drag(2, :upright, -9999.0).contains("garden.right0.100")

test "a beam that's dragged to the right gets a shorter left arm" {
  expect after_drag(0, :sideways, 100.0).starts_with("beam.kite.200.1000.15")
}

test "a room that's dragged outward goes as far as the pointer" {
  expect after_drag(1, :sideways, -50.0).starts_with("beam.kite.200.1200.25")
  expect after_drag(2, :sideways, 150.0).starts_with("beam.kite.200.1200.25")
}

test "a key moves a piece the way that a drag does" {
  (at, direction, axis) = (each(0..4), each(-1, 1), each(Axis.upright, Axis.sideways))
  one_step = if axis == :sideways and at == 1 { 2.5 } else { 10.0 }
  expect nudged(seesaw(), at, axis, direction)
    == dragged(seesaw(), at, axis, F64(direction) * one_step)
}
