const standing = Gap { across: 200, drop: 0 }
const near_miss = Gap { across: 200, drop: 70 }
const wide_miss = Gap { across: 200, drop: -200 }

fn way(from: Int, to: Int, gap: Gap) -> Way {
  link = Link { west: Floor { room: from, level: 0 }, east: Floor { room: to, level: 0 } }
  Way { passage: Passage { link, is_eastward: true }, effort: effort_of(gap) }
}

// The room to go to next from each of four rooms, or -1 if there's none.
fn next_rooms(goals: [Int], ways: [Way]) -> List<Int> {
  exits_toward(goals, ways, 4).map(exit => exit.map(passage => passage.to().room) else -1)
}

test "a long way round is better than waiting" {
  round = [way(0, 3, near_miss), way(0, 1, standing), way(1, 2, standing), way(2, 3, standing)]
  expect next_rooms([3], round) == [1, 2, 3, -1]
}

test "with no way through, a resident makes for the nearest miss" {
  expect next_rooms([3], [way(0, 3, wide_miss), way(0, 1, standing), way(1, 3, near_miss)])
    == [1, 3, -1, -1]
}

test "the nearer of two goals is chosen" {
  expect next_rooms([2, 3], [way(0, 1, standing), way(1, 2, standing), way(0, 3, standing)])
    == [3, 2, -1, -1]
}

expect next_rooms([], [way(0, 1, standing)]) == [-1, -1, -1, -1]
