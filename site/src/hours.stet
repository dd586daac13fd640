// The order's day. Time is counted in minutes from the morning bell.
import ./pieces { Kind }

pub const day_length = 1440
const morning_bell = 420

pub table Office | title: Str   | room: Kind | begins: Int | ends: Int {
  tending        | "Tending"    | :garden    | 0           | 540
  supper         | "Supper"     | :refectory | 540         | 780
  meditation     | "Meditation" | :tower     | 780         | 1020
  sleep          | "Sleep"      | :cell      | 1020        | 1440
}

pub fn office_at(minute: Int) -> Office {
  claim if 0 <= minute < day_length { result.begins <= minute < result.ends }

  Office.all.first_where(office => minute < office.ends) else :sleep
}

pub fn clock_time(minute: Int) -> Text {
  since_midnight = (morning_bell + minute) % day_length
  "{(since_midnight / 60).zero_pad(2)}:{(since_midnight % 60).zero_pad(2)}"
}

expect Office.all.map(office => clock_time(office.begins)) == ["07:00", "16:00", "20:00", "00:00"]
expect office_at(539) == :tending and office_at(540) == :supper and office_at(1440) == :sleep
