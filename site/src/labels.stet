// Where the picture's figures go, so that none is printed over another.
import ./pose { Point }

// The space that some words take up, in centimeters.
pub data Plot { middle: Point, half_width: Int, half_height: Int }

// This allows for a broad bold font, and for the pale edge round the letters.
pub fn Plot.for_words(words: Str, font_size: Int, middle: Point) -> Plot {
  Plot {
    middle,
    half_width: font_size * (words.char_count() + 1) * 31 / 100,
    half_height: font_size * 7 / 10,
  }
}

pub fn Plot.overlaps(self, other: Plot) -> Bool {
  (@middle.x - other.middle.x).abs() < @half_width + other.half_width
    and (@middle.y - other.middle.y).abs() < @half_height + other.half_height
}

// One is wholly beside, above or below the other.
spec fn are_apart(a: Plot, b: Plot) -> Bool {
  a.middle.x + a.half_width <= b.middle.x - b.half_width
    or b.middle.x + b.half_width <= a.middle.x - a.half_width
    or a.middle.y + a.half_height <= b.middle.y - b.half_height
    or b.middle.y + b.half_height <= a.middle.y - a.half_height
}

fn Plot.is_inside(self, frame: Plot) -> Bool {
  (@middle.x - frame.middle.x).abs() <= frame.half_width - @half_width
    and (@middle.y - frame.middle.y).abs() <= frame.half_height - @half_height
}

// The moves to try, in half widths across and in lines down, with the shortest first. A move up
// counts as a long one, since it would hide the bridge.
const moves: List<Point> = List
  .filled_by(9 * 17, at => Point { x: at % 9 - 4, y: at / 9 - 8 })
  .sorted_by(move => 6 * move.x * move.x + move.y * move.y + if move.y < 0 { 25 } else { 0 })

// Each stays where it's wanted if it can. Otherwise it goes to a place nearby in the frame that's
// clear of the earlier ones, and of those that are `fixed`.
pub fn spread_out(wanted: [Plot], fixed: [Plot], frame: Plot) -> List<Plot> {
  // None is left out or shrunk, and none overlaps another.
  claim result.size == wanted.size
  claim every at, plot in result {
    plot == Plot { ..wanted[at], middle: plot.middle }
      and (every other in fixed { are_apart(other, plot) })
      and every earlier in 0..at { are_apart(result[earlier], plot) }
  }

  var taken = fixed.list()
  for plot in wanted { taken.push(clear_of(taken, plot, frame)) }
  taken[fixed.size..]
}

fn clear_of(taken: [Plot], plot: Plot, frame: Plot) -> Plot {
  claim result == Plot { ..plot, middle: result.middle }
  claim every other in taken { are_apart(other, result) }

  for move in moves {
    middle = plot.middle.moved(move.x * plot.half_width, move.y * 2 * plot.half_height)
    moved = Plot { ..plot, middle }
    if moved.is_inside(frame) and not taken.any(other => other.overlaps(moved)) { return moved }
  }

  // There's always room below all the others.
  var y = plot.middle.y
  for other in taken {
    y = max(y, other.middle.y + other.half_height + plot.half_height)
  }

  Plot { ..plot, middle: Point { x: plot.middle.x, y } }
}
