test "a resident takes the ladder to change floors" {
  var at = Point { x: 70 }, path = List<(Int, Int)>()
  for _ in 0..6 {
    at = stepped_toward(at, Point { x: -30, y: -100 })
    path.push((at.x, at.y))
  }

  expect path == [(20, 0), (0, 0), (0, -50), (0, -100), (-30, -100), (-30, -100)]
}

test "everyone has a seat of their own, inside the room" {
  kind: Kind = each(:garden, :refectory, :tower)
  population = 2 * each(1..20)
  seats = List.filled_by(population, number => seat(kind, number, population))
  expect Set.of(seats).size == population
  expect seats.all(place => place.x.abs() < kind.width / 2)
}

expect seat(:cell, 4, 6) == Point { x: -85 } and seat(:cell, 5, 6) == Point { x: 85 }
