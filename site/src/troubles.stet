// Who missed an office, and why.
import ./bridges { Link, nearby_links }
import ./cutoffs { missing_link }
import ./day { Day }
import ./goals { Goal }
import ./hours { Office }
import ./report { is_attending }
import ./residents { Resident }

// Someone who's cut off has no link if no doorways face each other.
pub type Reason = no_room | waiting(Link) | cut_off(Link?) | on_the_way

pub fn Reason.link(self) -> Link? {
  match self {
    :waiting(link) => link
    :cut_off(link) => link
    :no_room | :on_the_way => none
  }
}

// One line of the list. `residents` has their numbers, in the chart's order.
pub data Trouble { office: Office, reason: Reason, residents: List<Int> }

// How many times these lines name a resident for an office.
spec fn times_named(troubles: [Trouble], office: Office, number: Int) -> Int {
  troubles.sum(it => if it.office == office {
    it.residents.count(named => named == number)
  } else {
    0
  })
}

// Whether there's such a resident, and the closing bell finds them anywhere but the office's room.
spec fn misses(day: Day, office: Office, number: Int) -> Bool {
  residents = day.scenes[office.ends].residents
  if not 0 <= number < residents.size { return false }
  :inside(room, _) = residents[number].place else return true
  if office == :sleep {
    room != residents[number].home
  } else {
    day.mobile.pieces[room].kind != office.room
  }
}

pub fn troubles_of(day: Day, goals: [Goal]) -> List<Trouble> {
  // Everyone who misses a listed office is named exactly once for it, and nobody else is.
  claim every office: Office {
    every number: Int {
      times_named(result, office, number)
        == if goals.has(:attend(office)) and misses(day, office, number) { 1 } else { 0 }
    }
  }

  var troubles = List<Trouble>()
  for done, office in Office.all {
    invariant every other: Office {
      every number: Int {
        is_listed = Int(other) < done and goals.has(:attend(other))
        times_named(troubles, other, number)
          == if is_listed and misses(day, other, number) { 1 } else { 0 }
      }
    }

    if goals.has(:attend(office)) { troubles.append(troubles_at(day, office)) }
  }

  troubles
}

fn troubles_at(day: Day, office: Office) -> List<Trouble> {
  claim every other: Office {
    every number: Int {
      times_named(result, other, number)
        == if other == office and misses(day, office, number) { 1 } else { 0 }
    }
  }

  var troubles = List<Trouble>()
  for number, resident in day.scenes[office.ends].residents {
    invariant every trouble in troubles { trouble.office == office }
    invariant every other: Office {
      every named: Int {
        times_named(troubles, other, named)
          == if other == office and named < number and misses(day, office, named) { 1 } else { 0 }
      }
    }

    if is_attending(day.mobile, resident, office) { continue }
    reason = reason_for(day, office, resident)
    if troubles.find_where(trouble => trouble.reason == reason) is some(at) {
      troubles[at].residents.push(number)
    } else {
      troubles.push(Trouble { office, reason, residents: [number] })
    }
  }

  // The sort is stable, so lines of one length stay in the order of their first names.
  troubles.sort_by(trouble => -trouble.residents.size)
  troubles
}

// Why this resident isn't at an office when its closing bell rings.
fn reason_for(day: Day, office: Office, resident: Resident) -> Reason {
  (mobile, pose) = (day.mobile, day.scenes[office.ends].pose)
  if not mobile.has(office.room) { return :no_room }
  match resident.doing {
    :waiting(some(passage)) => :waiting(passage.link)
    :waiting(none) =>
      :cut_off(missing_link(mobile, pose.spots, nearby_links(mobile, pose), office, resident))
    :walking | :settled => :on_the_way
  }
}
