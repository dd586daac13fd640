// Which part of the sky the picture shows.
import ./day { Day }
import ./labels { Plot }
import ./pose { Point, left_arm }

// The kite is drawn at this size, and then enlarged to suit its lift.
const kite_half_width = 1010.0
const kite_height = 660.0

const side_margin = 160.0
const bottom_margin = 200.0

// There's always room to hang something from a bare string.
const least_depth = 1100.0

pub data Camera { left: F64, top: F64, width: F64, height: F64 }
pub Camera is vector

pub fn kite_scale(lift: Int) -> F64 { 0.85 + F64(lift) / 7500.0 }

// This holds the kite, and every piece wherever the day swings it.
pub fn Camera.framing(day: Day) -> Camera {
  scale = kite_scale(day.mobile.lift)
  var left = -kite_half_width * scale, right = kite_half_width * scale
  var highest = 0.0, bottom = least_depth
  for minute in day.changes() {
    for at, spot in day.scenes[minute].pose.spots {
      piece = day.mobile.pieces[at]
      (west, east) = if piece.kind == :beam {
        (left_arm(piece), piece.span - left_arm(piece))
      } else {
        (piece.kind.width / 2, piece.kind.width / 2)
      }

      lean = day.scenes[minute].pose.leans[at]
      rise = max(west * lean, -east * lean) / 1000
      dip = max(west, east) * lean.abs() / 1000
      left = min(left, F64(spot.x - west))
      right = max(right, F64(spot.x + east))
      highest = min(highest, F64(spot.y - rise))
      bottom = max(bottom, F64(spot.y + piece.kind.height + dip))
    }
  }

  // A beam's light end can rise above the kite. The margin grows with the monastery, so that the
  // highest hook stays below the page's prompt.
  top = min(-kite_height * scale - 40.0, highest - (bottom - highest) / 4.0)
  Camera {
    left: left - side_margin,
    top,
    width: right - left + 2.0 * side_margin,
    height: bottom + bottom_margin - top,
  }
}

// How many centimeters a pixel covers, when the picture is fitted into a box of this size.
pub fn Camera.grain(self, width: F64, height: F64) -> F64 {
  max(@width / max(width, 1.0), @height / max(height, 1.0))
}

// All the sky that shows in a box of this size, which the picture may fill only one way.
pub fn Camera.all_in_view(self, width: F64, height: F64) -> Plot {
  grain = @grain(width, height)
  Plot {
    middle: Point {
      x: (@left + @width / 2.0).to_int_clamped(),
      y: (@top + @height / 2.0).to_int_clamped(),
    },
    half_width: (width * grain / 2.0).to_int_clamped(),
    half_height: (height * grain / 2.0).to_int_clamped(),
  }
}
