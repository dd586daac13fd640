// A whole day. It follows from the mobile alone, so the page can show any minute of it at once.
import ./hours { day_length, office_at }
import ./loads { kite_is_never_overloaded, rope_loads }
import ./mobile { Mobile }
import ./rules { beams_follow_loads, everyone_heeds_the_bell, is_dawn, is_sequel, is_sound }
import ./scene { Scene, whereabouts }

// There's a scene for each minute, from one morning bell to the next. Quiet minutes share theirs.
pub type Day { pub readonly mobile: Mobile, pub readonly scenes: List<Frozen<Scene>> }
  claim @scenes.size == day_length + 1
  // Everything is where its ropes put it. Everyone is in a real room, or on a bridge whose ends are
  // close enough at that minute, and that they have to themselves.
  claim every scene in @scenes { is_sound(@mobile, scene) }
  // It begins with two residents at home in each cell.
  claim is_dawn(@mobile, @scenes[0])
  // Nobody appears, vanishes, or gets to another room without crossing a bridge.
  claim every minute in 1..@scenes.size { is_sequel(@scenes[minute - 1], @scenes[minute]) }
  // The beams move as the ropes' loads say, except while a bridge holds them.
  claim every minute in 1..@scenes.size {
    beams_follow_loads(@mobile, @scenes[minute - 1], @scenes[minute])
  }
  // Residents stay in the right room, and otherwise set out by a shortest way when they can.
  claim every minute in 1..@scenes.size {
    everyone_heeds_the_bell(@mobile, office_at(minute - 1), @scenes[minute - 1], @scenes[minute])
  }

pub fn Day.new(mobile: Mobile) -> Day {
  claim result.mobile == mobile

  var scenes = [Frozen.of(Scene.at_dawn(mobile))].list()
  var is_still = false
  for minute in 0..day_length {
    invariant if is_still { minute > 0 and scenes[minute - 1] == scenes[minute] }

    office = office_at(minute)
    latest = scenes[minute]

    // Once a minute has changed nothing, no other will until the next bell.
    if is_still and minute != office.begins {
      scenes.push(latest)
      continue
    }

    next = latest.next(mobile, office)
    is_still = next.pose == latest.pose and next.residents == latest.residents
    scenes.push(Frozen.of(next))
  }

  Day { mobile, scenes }
}

// At every minute, the kite's string carries all the pieces and residents, and that's within its
// lift.
pub proof fn kite_holds_all_day(day: Day, minute: Int) {
  require day.mobile.pieces.size > 0 and 0 <= minute <= day_length

  spec rooms = whereabouts(day.scenes[minute].residents)
  claim rope_loads(day.mobile, rooms)[0] == day.mobile.burden() <= day.mobile.lift

  kite_is_never_overloaded(day.mobile, rooms)
}

// The first minute, and each later one whose scene differs from the one before.
pub fn Day.changes(self) -> List<Int> {
  var minutes: List<Int> = [0]
  for minute in 1..=day_length {
    if @scenes[minute] != @scenes[minute - 1] { minutes.push(minute) }
  }

  minutes
}
