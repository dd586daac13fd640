import ./day { Day }
import ./plans { mobile_from }

fn report_for(plan: Str) -> Report {
  Report(Day(mobile_from(plan, 9000) else panic("the plan is sound")))
}

test "a bridge that forms later only counts once someone has used it" {
  var report = report_for("beam.kite.200.800.55_cell.left0.600_garden.right0.570")
  expect not Goal.ride_the_tilt.is_met(report)
  report.bridges[0].stands[0].state = false
  expect Goal.ride_the_tilt.is_met(report)
  report.bridges[0].crossings = []
  expect not Goal.ride_the_tilt.is_met(report)
}

test "a goal's limit is itself allowed" {
  var report = report_for("cell.kite.200")
  expect Goal.house(2).is_met(report) and not Goal.house(3).is_met(report)
  report.steepest_degrees = 4.0
  expect Goal.lean_within(4).is_met(report)
  report.steepest_degrees = 4.1
  expect not Goal.lean_within(4).is_met(report)
}
