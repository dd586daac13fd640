// Why the easiest way is a shortest one: below 100, an effort is a count of bridges that stand.
part of routes

proof fn easiest_is_shortest(
  mobile: Mobile,
  leans: [Int],
  goals: [Int],
  ways: [Way],
  efforts: [Int?],
  exits: [Passage?],
  room: Int,
) {
  require are_the_ways(mobile, leans, ways) and are_easiest(goals, ways, efforts, exits)
  require 0 <= room < mobile.pieces.size == exits.size and not goals.has(room)
  require is_within(mobile, leans, goals, room, 99)
  claim exits[room] is some(passage) and is_shortest(mobile, leans, goals, passage)

  efforts_count_bridges(mobile, leans, goals, ways, efforts, exits, 99)
  prove every bridges in 0..100 { counts_bridges(mobile, leans, goals, efforts, bridges) } by {
    efforts_count_bridges(mobile, leans, goals, ways, efforts, exits, bridges)
  }
}

spec fn counts_bridges(
  mobile: Mobile,
  leans: [Int],
  goals: [Int],
  efforts: [Int?],
  bridges: Int,
) -> Bool {
  every room, effort in efforts {
    is_within(mobile, leans, goals, room, bridges) == (effort is some(known) and known <= bridges)
  }
}

proof fn efforts_count_bridges(
  mobile: Mobile,
  leans: [Int],
  goals: [Int],
  ways: [Way],
  efforts: [Int?],
  exits: [Passage?],
  bridges: Int,
) {
  require are_the_ways(mobile, leans, ways) and are_easiest(goals, ways, efforts, exits)
  require efforts.size == mobile.pieces.size and 0 <= bridges < 100
  decreases bridges
  claim counts_bridges(mobile, leans, goals, efforts, bridges)

  if bridges > 0 {
    efforts_count_bridges(mobile, leans, goals, ways, efforts, exits, bridges - 1)
  }
}
