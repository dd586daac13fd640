// Who missed an office, and why.
import ./bridges { Link, nearby_links }
import ./cutoffs { missing_link }
import ./day { Day }
import ./goals { Goal }
import ./hours { Office }
import ./report { is_attending }
import ./residents { Resident }

// Someone who's cut off has no link if no doorways face each other.
pub type Reason = no_room | waiting(Link) | cut_off(Link?) | on_the_way

pub fn Reason.link(self) -> Link? {
  match self {
    :waiting(link) => link
    :cut_off(link) => link
    :no_room | :on_the_way => none
  }
}

// One line of the list. `residents` has their numbers, in the chart's order.
pub data Trouble { office: Office, reason: Reason, residents: List<Int> }

pub fn troubles_of(day: Day, goals: [Goal]) -> List<Trouble> {
  var troubles = List<Trouble>()
  for office in Office.all {
    if goals.has(:attend(office)) { troubles.append(troubles_at(day, office)) }
  }

  troubles
}

fn troubles_at(day: Day, office: Office) -> List<Trouble> {
  var troubles = List<Trouble>()
  for number, resident in day.scenes[office.ends].residents {
    if is_attending(day.mobile, resident, office) { continue }
    reason = reason_for(day, office, resident)
    if troubles.find_where(trouble => trouble.reason == reason) is some(at) {
      troubles[at].residents.push(number)
    } else {
      troubles.push(Trouble { office, reason, residents: [number] })
    }
  }

  // The sort is stable, so lines of one length stay in the order of their first names.
  troubles.sort_by(trouble => -trouble.residents.size)
  troubles
}

// Why this resident isn't at an office when its closing bell rings.
fn reason_for(day: Day, office: Office, resident: Resident) -> Reason {
  (mobile, pose) = (day.mobile, day.scenes[office.ends].pose)
  if not mobile.has(office.room) { return :no_room }
  match resident.doing {
    :waiting(some(passage)) => :waiting(passage.link)
    :waiting(none) =>
      :cut_off(missing_link(mobile, pose.spots, nearby_links(mobile, pose), office, resident))
    :walking | :settled => :on_the_way
  }
}
