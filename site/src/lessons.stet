// The skies that a player can build in: a monastery to admire, six lessons, an empty sky, and one
// for whatever a friend has sent.
import json { Json }
import ./goals { Goal }
import ./mobile { Mobile }
import ./plans { mobile_from }
import ./report { Report }

pub table Lesson | title: Str             | lift: Int {
  old_house      | "The Old House"        | 8200
  first_bridge   | "The First Bridge"     | 1700
  level_beam     | "The Level Beam"       | 1900
  branch         | "A Branch"             | 2900
  bell_tower     | "The Bell Tower"       | 4600
  tide           | "The Tide"             | 5400
  full_house     | "A Full House"         | 7200
  open_sky       | "Open Sky"             | 12000
  visit          | "A Friend's Monastery" | 12000
}

pub Lesson is Json

pub fn Lesson.next(self) -> Lesson? {
  if self is :open_sky | :visit { none } else { Lesson.all[Int(self) + 1] }
}

pub fn Lesson.is_passed(self, report: Report) -> Bool { @goals().all(goal => goal.is_met(report)) }

const whole_day: List<Goal> = [
  :attend(:tending), :attend(:supper), :attend(:meditation), :attend(:sleep), :lean_within(8),
  :keep_clear,
]

pub fn Lesson.goals(self) -> List<Goal> {
  match self {
    :old_house => whole_day + [:ride_the_tilt]
    :first_bridge => [:attend(:tending), :attend(:sleep)]
    :level_beam => [:attend(:supper), :attend(:sleep), :lean_within(4)]
    :branch => [:attend(:tending), :attend(:supper), :attend(:sleep), :lean_within(6), :keep_clear]
    :bell_tower => [:house(4)] + whole_day
    :tide => [:house(6)] + whole_day + [:ride_the_tilt]
    :full_house => [:house(8)] + whole_day
    :open_sky | :visit => whole_day
  }
}

pub fn Lesson.brief(self) -> Text {
  match self {
    :old_house =>
      "Eight residents live here, under one kite. Watch the beams tip as they gather, and "
        + "the bridges meet just when they're needed. Drag any room to see how little it takes "
        + "to spoil the day."
    :first_bridge =>
      "Hang a garden from the beam's free hook. Then drag it up or down until its doorway "
        + "is level with the cell's. It will sink as the residents walk in, so leave it a "
        + "little high."
    :level_beam =>
      "A refectory outweighs a cell. Drag the beam sideways through its knot until it hangs"
        + " level, and then set the ropes so that the doorways meet."
    :branch =>
      "There's no hook beside the garden, so hang a second beam where the garden hangs, and"
        + " a refectory from its free end. Drag a room sideways to lengthen the beam that holds"
        + " it."
    :bell_tower =>
      "A bell tower has doorways on two floors, with a ladder between. Hang one where it "
        + "can reach both the refectory and the cell beneath it."
    :tide => "Every bridge here stands at dawn, and still the tower is hung wrong. Move the clock "
      + "to an hour when someone is waiting, and mend the day from there. A bridge only has "
      + "to stand while it's wanted."
    :full_house =>
      "Begin from the bare string, and house eight. The more who gather, the further a beam"
        + " tips. A second garden divides the crowd, and a heavy beam tips less than a light "
        + "one."
    :open_sky =>
      "Here is the order's largest kite, and nobody to tell you what to hang from it. How "
        + "many can you house in perfect harmony?"
    :visit => "Someone hung this, and sent it to you. This copy is yours to change, until you "
      + "replace it with another."
  }
}

pub fn Lesson.start(self) -> Mobile {
  claim result.lift == @lift

  @built(match self {
    :old_house => [
      "beam.kite.290.2400.34", "beam.left0.210.1250.61", "cell.left1.520", "garden.under2.100",
      "beam.right1.160.720.64", "tower.left4.230", "refectory.right4.290", "cell.under6.150",
      "beam.right0.160.1140.46", "beam.left8.160.610.52", "cell.left9.390", "cell.right9.390",
      "garden.right8.570",
    ]
    :first_bridge => ["beam.kite.200.800.55", "cell.left0.400"]
    :level_beam => ["beam.kite.200.860.35", "cell.left0.400", "refectory.right0.200"]
    :branch => ["beam.kite.200.800.55", "cell.left0.600", "garden.right0.570"]
    :bell_tower => [
      "beam.kite.200.1230.56", "beam.left0.230.750.69", "cell.left1.300", "beam.right0.180.800.33",
      "refectory.left3.300", "cell.under4.140", "garden.right3.310",
    ]
    :tide => [
      "beam.kite.200.1520.50", "beam.left0.160.980.40", "beam.left1.340.890.41",
      "refectory.left2.200", "cell.right2.300", "tower.right1.600", "beam.right0.340.770.49",
      "cell.left6.520", "cell.under7.140", "garden.right6.550",
    ]
    :full_house | :open_sky | :visit => []
  })
}

// One way to pass, for a player who's stuck.
pub fn Lesson.solution(self) -> Mobile? {
  claim if result is some(mobile) { mobile.lift == @lift }

  @built(match self {
    :old_house | :open_sky | :visit => return none
    :first_bridge => ["beam.kite.200.800.55", "cell.left0.400", "garden.right0.370"]
    :level_beam => ["beam.kite.200.860.63", "cell.left0.400", "refectory.right0.360"]
    :branch => [
      "beam.kite.200.1150.74", "cell.left0.600", "beam.right0.200.820.54", "garden.left2.380",
      "refectory.right2.360",
    ]
    :bell_tower => [
      "beam.kite.200.1230.56", "beam.left0.230.750.69", "cell.left1.300", "tower.right1.290",
      "beam.right0.180.800.33", "refectory.left4.300", "cell.under5.140", "garden.right4.310",
    ]
    :tide => [
      "beam.kite.200.1520.50", "beam.left0.160.980.40", "beam.left1.340.890.41",
      "refectory.left2.200", "cell.right2.300", "tower.right1.560", "beam.right0.340.770.49",
      "cell.left6.520", "cell.under7.140", "garden.right6.550",
    ]
    :full_house => [
      "beam.kite.190.2110.26", "beam.left0.300.1170.74", "garden.left1.160",
      "beam.right1.150.960.56", "garden.left3.420", "refectory.under4.100",
      "beam.right3.150.600.44", "cell.left6.330", "cell.under7.140", "tower.right6.240",
      "beam.right0.150.650.49", "cell.left10.940", "cell.right10.900",
    ]
  })
}

fn Lesson.built(self, pieces: List<Text>) -> Mobile {
  mobile_from(pieces.join("_"), @lift) else panic("a lesson's plans are tested")
}
