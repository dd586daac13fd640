import ./monasteries { report_for }

test "a bridge that forms later only counts once someone has used it" {
  var report = report_for("beam.kite.200.800.55_cell.left0.600_garden.right0.570")
  expect not Goal.ride_the_tilt.is_met(report)
  report.bridges[0].stands[0].state = false
  expect Goal.ride_the_tilt.is_met(report)
  report.bridges[0].crossings = []
  expect not Goal.ride_the_tilt.is_met(report)
}

test "a goal's limit is itself allowed" {
  var report = report_for("cell.kite.200")
  expect Goal.house(2).is_met(report) and not Goal.house(3).is_met(report)
  report.steepest_degrees = 4.0
  expect Goal.lean_within(4).is_met(report)
  report.steepest_degrees = 4.1
  expect not Goal.lean_within(4).is_met(report)
}

test "an office's goal needs everyone, and rooms that knock fail theirs" {
  // One of the two gets to the garden.
  stranding = report_for("beam.kite.200.800.55_cell.left0.400_garden.right0.440")
  expect not Goal.attend(:tending).is_met(stranding) and Goal.keep_clear.is_met(stranding)
  expect Goal.attend(:tending).figure(stranding) == "1 of 2"
  expect not Goal.attend(:sleep).is_met(report_for("garden.kite.200"))
  crowded = report_for("beam.kite.200.400.55_cell.left0.400_garden.right0.400")
  expect not Goal.keep_clear.is_met(crowded)
}
