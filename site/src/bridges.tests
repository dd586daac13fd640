import ./pieces { Piece }
import ./pose { Pose }

// A level beam with a cell on the left, whose floor is 840 below the beam.
fn cell_beside(kind: Kind, rope: Int, span: Int) -> Mobile {
  Mobile.of(9000, [
    Piece { kind: :beam, hook: :kite, span },
    Piece { kind: :cell, hook: :left(0), rope: 500 },
    Piece { kind, hook: :right(0), rope },
  ])
}

fn bridges_of(mobile: Mobile) -> List<Link> {
  spots = Pose(mobile, [0, 0, 0]).spots
  nearby_links(mobile, spots, floors(mobile)).filter(link => link.is_bridged(mobile, spots))
}

fn to_level(level: Int) -> Link {
  Link { west: Floor { room: 1, level: 0 }, east: Floor { room: 2, level } }
}

test "a bridge takes a step of 60 cm up or down, and no more" {
  expect bridges_of(cell_beside(:garden, each(440, 500, 560), 800)) == [to_level(0)]
  expect bridges_of(cell_beside(:garden, each(439, 561), 800)) == []
}

test "a bridge reaches 4 m, and doesn't join rooms that overlap" {
  expect bridges_of(cell_beside(:garden, 500, each(480, 880))) == [to_level(0)]
  expect bridges_of(cell_beside(:garden, 500, each(479, 881))) == []
}

test "a bell tower has doorways on both of its floors" {
  expect bridges_of(cell_beside(:tower, 100, 700)) == [to_level(0)]
  expect bridges_of(cell_beside(:tower, 420, 700)) == [to_level(1)]
}

expect bridges_of(cell_beside(:stone, 710, 500)) == []
