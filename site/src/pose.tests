expect resting_lean(500, 500, 50) == 0
expect resting_lean(0, 0, 50) == 0

// Of 1,000 kg, 600 bear on the right end, which is a tenth more than the knot allows for.
expect resting_lean(380, 580, 50) == 100
expect resting_lean(380, 580, 60) == 0
expect resting_lean(580, 380, 50) == -100

test "more weight on an end never raises it" (left: u16, right: u16, extra: u8, knot: Knot) {
  lean = resting_lean(left, right, knot)
  expect resting_lean(left, Int(right) + extra, knot) >= lean
  expect resting_lean(Int(left) + extra, right, knot) <= lean
  expect lean.abs() < full_lean
}

fn seesaw() -> Mobile {
  Mobile.of(9000, [
    Piece { kind: :beam, hook: :kite, rope: 100, span: 1000, knot: 40 },
    Piece { kind: :cell, hook: :left(0), rope: 200 },
    Piece { kind: :garden, hook: :right(0), rope: 300 },
    Piece { kind: :stone, hook: :under(1), rope: 150 },
  ])
}

test "the residents tip a beam toward the room where they gather" {
  // The right end bears 920 and then 1,040 of 1,960 kg.
  expect resting_leans(seesaw(), [1, 1]) == [69, 0, 0, 0]
  expect resting_leans(seesaw(), [2, 2]) == [130, 0, 0, 0]
}

test "ropes hang straight down from the ends of a leaning beam" {
  // A lean of 600 makes a 3-4-5 triangle.
  expect Pose(seesaw(), [600, 0, 0, 0]).spots == [
    Point { x: 0, y: 100 },
    Point { x: -320, y: 60 },
    Point { x: 480, y: 760 },
    Point { x: -320, y: 590 },
  ]
}

test "a beam comes to rest exactly, and never swings past" (from: i8, to: i8) {
  var leans: List<Int> = [Int(from)]
  for _ in 0..20 {
    leans = swung_toward(leans, [Int(to)])
    expect min(from, to) <= leans[0] <= max(from, to)
  }

  expect leans == [Int(to)]
}
