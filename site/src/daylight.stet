// The light at each minute of the day.
import math { pi }
import ./hours { day_length }

pub data Color { red: F64, green: F64, blue: F64 }
pub Color is vector

// `night` runs from 0 to 1.
pub data Light { zenith: Color, horizon: Color, night: F64 }

fn color(hex: Int) -> Color {
  Color { red: F64(hex >> 16), green: F64((hex >> 8) & 255), blue: F64(hex & 255) }
}

fn light(zenith: Int, horizon: Int, night: F64) -> Light {
  Light { zenith: color(zenith), horizon: color(horizon), night }
}

const morning = light(0x8fbfe0, 0xffe3c2, 0.05)

// Between these minutes, the light is a blend of its neighbors.
const turning_points: List<(Int, Light)> = [
  (0, morning),
  (170, light(0x7dbbe8, 0xe6f3f5, 0.0)),
  (520, light(0x7ab4e2, 0xf3efdc, 0.0)),
  (690, light(0x8ea6d4, 0xffcf96, 0.1)),
  (790, light(0x5d5f9f, 0xf59a78, 0.55)),
  (900, light(0x1c2354, 0x62558c, 0.95)),
  (1020, light(0x111739, 0x343b72, 1.0)),
  (1270, light(0x131a40, 0x3a427a, 1.0)),
  (1365, light(0x5a68a8, 0xf2ab98, 0.55)),
  (day_length, morning),
]

pub fn light_at(minute: Int) -> Light {
  next = turning_points.find_where(point => point.0 > minute) else return morning
  ((from, earlier), (to, later)) = (turning_points[next - 1], turning_points[next])
  part = F64(minute - from) / F64(to - from)
  Light {
    zenith: earlier.zenith + (later.zenith - earlier.zenith) * part,
    horizon: earlier.horizon + (later.horizon - earlier.horizon) * part,
    night: earlier.night + (later.night - earlier.night) * part,
  }
}

// A plain blend of blue and peach is gray, so the middle of the sky gets some more blue by day.
pub fn Light.middle(self) -> Color {
  (@zenith + @horizon) / 2.0 + Color { red: 0.0, green: 3.0, blue: 13.0 } * (1.0 - @night)
}

// Where a light that rises at one minute and sets at another is, as percentages from the left and
// the top of the sky. It's none while the light is down.
pub fn arc_position(time: F64, rises: F64, sets: F64) -> (F64, F64)? {
  day = F64(day_length)
  part = (time - rises).floor_mod(day) / (sets - rises).floor_mod(day)
  if part > 1.0 {
    none
  } else {
    (4.0 + 92.0 * part, 104.0 - 78.0 * (part * pi).sin().pow(0.7))
  }
}

expect light_at(0) == light_at(day_length)
expect light_at(300).night == 0.0 and light_at(1100).night == 1.0

expect arc_position(0.0, 1340.0, 100.0) == (50.0, 26.0)
  and arc_position(101.0, 1340.0, 100.0) is none
