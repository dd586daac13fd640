// What the page calls things.
import ./bridges { Floor, Gap, Link, greatest_step, longest_bridge }
import ./day { Day }
import ./hours { clock_time, day_length }
import ./mobile { Mobile }
import ./pickups { Pickup }
import ./pieces { Hook, Setting }
import ./pose { Point, degrees }
import ./report { Activity, Stretch, activity_of }
import ./residents { Resident }
import ./suggestions { Change }
import ./troubles { Trouble }

// A piece has a number only if there are others of its kind.
pub fn piece_name(mobile: Mobile, at: Int) -> Text {
  kind = mobile.pieces[at].kind
  if mobile.pieces.count(piece => piece.kind == kind) == 1 { return kind.title }
  "{kind.title} {mobile.pieces[..at].count(piece => piece.kind == kind) + 1}"
}

pub fn hook_name(mobile: Mobile, hook: Hook) -> Text {
  match hook {
    :kite => "from the kite"
    :left(holder) => "from the left end of {piece_name(mobile, holder)}"
    :right(holder) => "from the right end of {piece_name(mobile, holder)}"
    :under(holder) => "under {piece_name(mobile, holder)}"
  }
}

// A copy's name is kept short, since on a phone a prompt of two lines could cover a hook.
pub fn pickup_name(pickup: Pickup) -> Text {
  match pickup {
    :from_tray(kind) => kind.title.lower_ascii()
    :copy_of(_) => "copy"
  }
}

pub fn refusal_text(mobile: Mobile, pickup: Pickup) -> Text {
  "The kite can't lift a {pickup_name(pickup)}. It would add {kilograms(pickup.burden(mobile))}, "
    + "with only {kilograms(mobile.spare_lift())} to spare."
}

pub fn lean_text(lean: Int) -> Text {
  if lean == 0 { return "hangs level" }
  "leans {degrees(lean.abs()).to_fixed(1)}° {if lean < 0 { "left" } else { "right" }}"
}

pub fn kilograms(weight: Int) -> Text { "{weight.with_commas()} kg" }

pub fn meters(centimeters: Int) -> Text { "{(F64(centimeters) / 100.0).to_fixed(1)} m" }

pub fn setting_text(setting: Setting, value: Int) -> Text {
  if setting == :knot { "{value}%" } else { meters(value) }
}

// As in "Cell 2's rope, from 4.0 m to 2.6 m."
pub fn change_text(mobile: Mobile, change: Change) -> Text {
  var values = [change.from, change.to].map(value => setting_text(change.setting, value))

  // A link's lengths can fall between two steps, and 1.05 m and 1.15 m would both read 1.1 m.
  if values[0] == values[1] {
    values = [change.from, change.to].map(value => "{(F64(value) / 100.0).to_fixed(2)} m")
  }

  "{piece_name(mobile, change.at)}'s {change.setting.name}, from {values[0]} to {values[1]}."
}

// Why there's no bridge. The figure is the whole step or gap.
pub fn miss_text(gap: Gap) -> Text {
  if gap.drop.abs() > greatest_step { return "{rounded_up(gap.drop.abs())} step" }
  "{rounded_up(gap.across)} gap"
}

// A miss is rounded up, so that it never looks as if it were within the limit.
fn rounded_up(centimeters: Int) -> Text { meters(centimeters.ceil_div(10) * 10) }

// What everyone is doing, as in "5 at supper, 1 walking, 2 waiting".
pub fn roll_call(mobile: Mobile, residents: [Resident]) -> Text {
  if residents.is_empty() { return "Nobody lives here yet" }
  activities = residents.map(resident => activity_of(mobile, resident))
  var counts = List<Text>()
  for activity in all_activities {
    count = activities.count(other => other == activity)
    if count > 0 { counts.push("{count} {activity_text(activity)}") }
  }

  counts.join(", ")
}

pub const all_activities: List<Activity> = [
  :settled(:cell), :settled(:garden), :settled(:refectory), :settled(:tower), :walking, :waiting,
]

pub fn activity_text(activity: Activity) -> Str {
  match activity {
    :settled(:garden) => "tending"
    :settled(:refectory) => "at supper"
    :settled(:tower) => "meditating"
    :settled(_) => "at home"
    :walking => "walking"
    :waiting => "waiting"
  }
}

const resident_names: List<Text> = [
  "Aster", "Bede", "Cirro", "Dove", "Eyrie", "Finch", "Gale", "Halo", "Ibis", "Juno", "Kestrel",
  "Lark", "Mistral", "Nimbus", "Oriel", "Pipit", "Quill", "Rook", "Swift", "Tern", "Umber",
  "Vesper", "Wren", "Xanthe", "Yarrow", "Zephyr", "Alto", "Bora", "Corvo", "Dunlin", "Egret",
  "Foehn",
]

// There are names for as many as the largest kite can lift.
pub fn resident_name(number: Int) -> Str { resident_names[number % resident_names.size] }

pub fn bridge_name(mobile: Mobile, link: Link) -> Text {
  "{floor_name(mobile, link.west)} – {floor_name(mobile, link.east)}"
}

fn floor_name(mobile: Mobile, floor: Floor) -> Text {
  name = piece_name(mobile, floor.room)
  if floor.level > 0 { name.replace("Bell tower", "Belfry") } else { name }
}

// As in "Aster and Bede wait at Cell – Garden, a 2.0 m step, with Garden higher."
pub fn trouble_text(day: Day, trouble: Trouble) -> Text {
  who = in_a_row(trouble.residents.map(number => "{resident_name(number)}"))
  (are, wait, have) = if trouble.residents.size == 1 {
    ("is", "waits", "has")
  } else {
    ("are", "wait", "have")
  }

  spots = day.scenes[trouble.office.ends].pose.spots
  match trouble.reason {
    :no_room => "{who} {have} no {trouble.office.room.title.lower_ascii()} to go to."
    :waiting(link) => "{who} {wait} at {doorways_text(day.mobile, spots, link)}."
    :cut_off(some(link)) => "{who} {are} cut off at {doorways_text(day.mobile, spots, link)}."
    :cut_off(none) => "{who} {are} cut off, and no doorways face each other."
    :on_the_way => "{who} {are} still on the way."
  }
}

// Two doorways that have no bridge, and each figure that's over its limit.
fn doorways_text(mobile: Mobile, spots: [Point], link: Link) -> Text {
  gap = link.gap(mobile, spots)
  var figures = List<Text>()
  if gap.across > longest_bridge { figures.push(with_article("{rounded_up(gap.across)} gap")) }
  if gap.drop.abs() > greatest_step {
    higher = floor_name(mobile, if gap.drop > 0 { link.west } else { link.east })
    figures.push(with_article("{rounded_up(gap.drop.abs())} step, with {higher} higher"))
  }

  "{bridge_name(mobile, link)}, {in_a_row(figures)}"
}

// Eight, eleven, eighteen and eighty take "an".
fn with_article(figure: Str) -> Text {
  "{if ["8", "11.", "18."].any(start => figure.starts_with(start)) { "an" } else { "a" }} {figure}"
}

// As in "Aster, Bede and Cirro".
fn in_a_row(words: [Text]) -> Text {
  if words.size < 2 { return words.join("") }
  "{words[..words.size - 1].join(", ")} and {words[words.size - 1]}"
}

pub fn stretches_text<T>(stretches: [Stretch<T>]) -> Text {
  if stretches.any(stretch => stretch.to - stretch.from == day_length) { return "all day" }
  stretches.map(stretch => "{clock_time(stretch.from)} to {clock_time(stretch.to)}").join(", ")
}

expect miss_text(Gap { across: 401, drop: -61 }) == "0.7 m step"
expect miss_text(Gap { across: 401, drop: 60 }) == "4.1 m gap"
