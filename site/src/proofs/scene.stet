// The facts that pass between the steps of `Scene.next`, on the way to the rules in rules.stet.
part of scene

// What the rules need to know of one minute indoors.
spec fn is_fair_move(
  mobile: Mobile,
  pose: Pose,
  is_held: Bool,
  before: Resident,
  after: Resident,
) -> Bool {
  after.home == before.home
    and after.is_holding == before.is_holding
    and can_follow(before.place, after.place)
    and is_safe(mobile, pose.leans, after.place)
    and if sets_out(before, after) { not is_held and after.doing == :walking } else { true }
}

// What the rules need to know of an intent.
spec fn is_sensible(
  mobile: Mobile,
  leans: [Int],
  goals: [Int],
  place: Place,
  intent: Intent,
) -> Bool {
  :inside(room, _) = place else return intent == :stay
  if goals.has(room) { return intent == :stay }
  has_way = is_within(mobile, leans, goals, room, 99)
  match intent {
    :stay => false
    :no_way => not has_way
    :leave(passage) => passage.from().room == room
      and joins_floors(mobile, passage.link)
      and (not has_way or is_shortest(mobile, leans, goals, passage))
  }
}

// What an intent has a resident do for a minute.
spec fn follows_intent(mobile: Mobile, leans: [Int], intent: Intent, after: Resident) -> Bool {
  match intent {
    :stay => after.place is :inside(_, _) and after.doing is not :waiting(_)
    :no_way => after.doing is :walking | :waiting(none)
    :leave(passage) => if stands(mobile, leans, passage.link) {
      after.doing == :walking
    } else {
      after.doing == :walking or after.doing == :waiting(passage)
    }
  }
}

spec fn are_from_own_rooms(residents: [Resident], intents: [Intent]) -> Bool {
  intents.size == residents.size and every number, resident in residents {
    if intents[number] is :leave(passage) and resident.place is :inside(room, _) {
      passage.from().room == room
    }
  }
}

// This is `makes_for`, partway through a minute. Residents act in order, so those with a lower
// number have already moved from `start` to `now`.
spec fn takes_turn(
  mobile: Mobile,
  passage: Passage,
  is_held: Bool,
  start: [Resident],
  now: [Resident],
  number: Int,
  reached: Place,
) -> Bool {
  require 0 <= number < start.size == now.size

  distance = distance_to(mobile, passage, start[number].place) else return false
  if reached is :crossing(taken, _) { return distance == 0 and taken == passage }
  if distance == 0 {
    return is_held or any other in now { is_on(other, passage.link) }
  }

  is_first = every other in 0..start.size {
    not is_ahead(
      mobile,
      passage,
      if other < number { now[other].place } else { start[other].place },
      other,
      distance,
      number,
    )
  }

  not is_first or (distance_to(mobile, passage, reached) is some(left) and left < distance)
}
