import ./pieces { Piece }
import ./pose { Pose }

// A level beam with a cell on the left, whose floor is 1,100 below the beam.
fn cell_beside(kind: Kind, rope: Int, span: Int) -> Mobile {
  Mobile.of(9000, [
    Piece { kind: :beam, hook: :kite, span },
    Piece { kind: :cell, hook: :left(0), rope: 760 },
    Piece { kind, hook: :right(0), rope },
  ])
}

fn bridges_of(mobile: Mobile) -> List<Link> {
  pose = Pose(mobile, [0, 0, 0])
  nearby_links(mobile, pose).filter(link => link.is_bridged(mobile, pose.spots))
}

fn to_level(level: Int) -> Link {
  Link { west: Floor { room: 1, level: 0 }, east: Floor { room: 2, level } }
}

test "a bridge takes a step of 60 cm up or down, and no more" {
  expect bridges_of(cell_beside(:garden, each(700, 760, 820), 800)) == [to_level(0)]
  expect bridges_of(cell_beside(:garden, each(699, 821), 800)) == []
}

test "a bridge reaches 4 m, and doesn't join rooms that overlap" {
  expect bridges_of(cell_beside(:garden, 760, each(480, 880))) == [to_level(0)]
  expect bridges_of(cell_beside(:garden, 760, each(479, 881))) == []
}

test "a bell tower has doorways on both of its floors" {
  expect bridges_of(cell_beside(:tower, 200, 700)) == [to_level(0)]
  expect bridges_of(cell_beside(:tower, 680, 700)) == [to_level(1)]
}

expect bridges_of(cell_beside(:stone, 970, 500)) == []

fn is_worth_waiting_at(mobile: Mobile) -> Bool {
  nearby_links(mobile, Pose(mobile, [0, 0, 0])) == [to_level(0)]
}

test "a doorway nearly meets another that's within 5.6 m across and 2.6 m in height" {
  expect is_worth_waiting_at(cell_beside(:garden, each(500, 1020), each(480, 1040)))
  expect not is_worth_waiting_at(cell_beside(:garden, each(499, 1021), 800))
  expect not is_worth_waiting_at(cell_beside(:garden, 760, each(479, 1041)))
}
