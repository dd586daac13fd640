// The residents, and the bridges that they cross.
import ../labels { Plot, spread_out }
import ../names { miss_text }
import ../pose { Point }
import ../snapshot { Crossway, Figure }

pub view Person(figure: Figure, number: Int) {
  <g
    class="person is-{figure.posture.name} robe-{number % 4}"
    transform="translate({figure.feet.x} {figure.feet.y})"
  >
    match figure.posture {
      :walking => <Standing/>
      :waiting => {
        <Standing/>
        <circle class="worry" cy="-178" r="24"/>
        <path class="worry-mark" d="M 0 -191 v 13 m 0 11 v 1"/>
      }
      :tending => {
        <path class="rake" d="M 8 -92 L 46 -4 M 34 -2 h 26"/>
        <Standing/>
        <path class="gold" d="M -38 -122 L 0 -154 L 38 -122 Z"/>
      }
      :eating => {
        <Sitting/>
        <path class="indigo" d="M -17 -54 a 17 17 0 0 0 34 0 Z"/>
      }
      :sitting => {
        <circle class="aura" cy="-90" r="34"/>
        <Sitting/>
      }
      :sleeping => <Sleeping/>
    }
  </g>
}

view Standing() {
  <g class="body">
    <path class="robe" d="M -27 0 C -27 -60 -22 -104 0 -104 C 22 -104 27 -60 27 0 Z"/>
    <path class="sash" d="M -14 -94 L 22 -44"/>
    <circle class="head" cy="-120" r="21"/>
  </g>
}

view Sitting() {
  <path
    class="robe"
    d="M -35 0 C -35 -22 -26 -24 -24 -42 C -21 -82 21 -82 24 -42 C 26 -24 35 -22 35 0 Z"
  />
  <circle class="head" cy="-90" r="21"/>
}

view Sleeping() {
  <circle class="head" cx="-46" cy="-23" r="21"/>
  <path class="robe" d="M -28 0 V -26 C -10 -52 40 -40 66 -22 V 0 Z"/>
  <path class="snore" d="M -40 -92 h 20 l -20 22 h 20"/>
}

pub view Bridge(way: Crossway) {
  (west, east) = (way.west, way.east)
  (middle_x, middle_y) = ((west.x + east.x) / 2, (west.y + east.y) / 2)
  deck = "M {west.x} {west.y + 9} L {east.x} {east.y + 9}"
  rail = "M {west.x} {west.y} v -76 Q {middle_x} {middle_y - 30} {east.x} {east.y - 76} v 76"

  <g class="bridge">
    <path class="handrail" d="{rail} M {middle_x} {middle_y} v -53"/>
    <path class="stringer" d={deck}/>
    <path class="planks" d={deck}/>
  </g>
}

// The figures keep clear of each other and of what's `taken`, and are drawn over all the lines.
pub view Misses(ways: [Crossway], font_size: Int, taken: [Plot], frame: Plot) {
  wanted = ways.map(way => figure_plot(way, font_size))
  placed = spread_out(wanted, taken, frame)

  for at, way in ways key way.link {
    (west, east, figure) = (way.west, way.east, placed[at].middle)
    <g class="missing-bridge">
      <line x1={west.x} y1={west.y + 9} x2={east.x} y2={east.y + 9}/>
      if placed[at] != wanted[at] {
        <path d="M {(west.x + east.x) / 2} {(west.y + east.y) / 2 + 9} L {figure.x} {figure.y}"/>
      }
    </g>
  }
  for at, way in ways key way.link {
    <g class="miss" font-size={font_size}>
      <text x={placed[at].middle.x} y={placed[at].middle.y} dy="0.35em">{miss_text(way.gap)}</text>
    </g>
  }
}

// A figure belongs below its lower doorway, or below the middle of a bridge that's very steep.
fn figure_plot(way: Crossway, font_size: Int) -> Plot {
  (west, east) = (way.west, way.east)
  deck = Point {
    x: (west.x + east.x) / 2,
    y: min(max(west.y, east.y), (west.y + east.y) / 2 + 130),
  }

  Plot.for_words(miss_text(way.gap), font_size, deck.moved(0, 40 + font_size * 65 / 100))
}
