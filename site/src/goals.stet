// What a lesson asks for.
import ./hours { Office }
import ./report { Report }

pub type Goal = house(Int) | attend(Office) | lean_within(degrees: Int) | keep_clear | ride_the_tilt

pub fn Goal.title(self) -> Text {
  match self {
    :house(count) => "House {count} residents"
    :attend(:tending) => "Everyone tends a garden"
    :attend(:supper) => "Everyone comes to supper"
    :attend(:meditation) => "Everyone meditates in a tower"
    :attend(:sleep) => "Everyone sleeps at home"
    :lean_within(degrees) => "No beam leans past {degrees}°"
    :keep_clear => "No rooms knock together"
    :ride_the_tilt => "Use a bridge that's apart at dawn"
  }
}

pub fn Goal.is_met(self, report: Report) -> Bool {
  match self {
    :house(count) => report.population >= count
    :attend(office) => report.population > 0 and report.attending(office) == report.population
    :lean_within(degrees) => report.steepest_degrees <= F64(degrees)
    :keep_clear => report.knocking.is_empty()
    :ride_the_tilt => tidal_bridges(report) > 0
  }
}

// The figure that a goal is judged by.
pub fn Goal.figure(self, report: Report) -> Text {
  match self {
    :house(_) => "{report.population}"
    :attend(office) => "{report.attending(office)} of {report.population}"
    :lean_within(_) => "{report.steepest_degrees.to_fixed(1)}°"
    :keep_clear => match report.knocking.size {
      0 => "clear"
      1 => "1 does"
      else => "{report.knocking.size} do"
    }
    :ride_the_tilt => "{tidal_bridges(report)}"
  }
}

fn tidal_bridges(report: Report) -> Int {
  report.bridges.count(bridge => not bridge.stands[0].state and not bridge.crossings.is_empty())
}
