// The picture of the monastery. Its units are centimeters.
import browser
import extra/zoomable { Zoomable }
import ./advice
import ./arrow_keys
import ./art/kite { Kite }
import ./art/people { Bridge, Misses, Person }
import ./art/rooms
import ./bridges { Link, doorway }
import ./camera { kite_scale }
import ./clock
import ./hand
import ./hooks { OfferedHooks }
import ./labels { Plot }
import ./motion
import ./names { kilograms, piece_name }
import ./pieces { Piece }
import ./pinches
import ./pointer
import ./pose { Point, Pose, degrees, left_arm }
import ./sky
import ./snapshot { Snapshot }
import ./trouble_list

// The picture's size in pixels on a laptop, which its text is sized for.
const usual_width = 860.0
const usual_height = 600.0

pub var shows_loads = false

pub fn switch_loads() { @shows_loads = not @shows_loads }

pub view Stage() {
  live camera = motion.camera
  live now = Snapshot(sky.day, clock.time, motion.sway)
  live text_size = (@camera.grain(usual_width, usual_height) * 12.0).round()

  <Zoomable key={sky.lesson} label="The monastery" fills={true} most={4.0} class="stage">
    <svg
      class="monastery"
      class.is-ringing={clock.minute - clock.office.begins < 30}
      class.is-paused={not clock.is_running}
      class.is-swinging={not motion.sway.is_empty()}
      viewBox="{@camera.left} {@camera.top} {@camera.width} {@camera.height}"
      font-size={@text_size}
      on.pointerdown={hand.select_nothing()}
      on.pointermove={
        pinches.follow(event)
        pointer.follow(event, @camera.grain(event.width, event.height))
      }
      on.pointerup={pointer.release(event)}
      on.pointercancel={pointer.cancel(event)}
    >
      for at, load in @now.loads key at { <Rope at={at} pose={@now.pose} load={load}/> }
      <Kite scale={kite_scale(sky.mobile.lift)}/>
      for at in 0..sky.mobile.pieces.size { <HungPiece at={at} pose={@now.pose}/> }
      for way in @now.bridges key way.link { <Bridge way={way}/> }
      for number, figure in @now.figures key number { <Person figure={figure} number={number}/> }
      if trouble_list.highlighted is some(link) { <Doorways link={link} pose={@now.pose}/> }
      if not @now.misses.is_empty() { <SizedMisses now={@now} text_size={@text_size}/> }
      if @shows_loads {
        for at, load in @now.loads key at { <LoadLabel at={at} pose={@now.pose} load={load}/> }
      }
      if hand.pickup is some(pickup) {
        <OfferedHooks pickup={pickup} pose={@now.pose} size={@text_size}/>
      }
    </svg>
  </Zoomable>
}

// A rope is drawn thicker the more it carries.
view Rope(at: Int, pose: Pose, load: Int) {
  piece = sky.mobile.pieces.get(at) else return
  spot = pose.spots.get(at) else return
  thickness = (3.0 + F64(load).sqrt() / 6.0).round()

  <line
    class="rope"
    x1={spot.x}
    y1={spot.y - piece.rope}
    x2={spot.x}
    y2={spot.y}
    stroke-width={thickness}
  />
}

// A ring round each doorway of the trouble that was pressed.
view Doorways(link: Link, pose: Pose) {
  for (floor, side) in [(link.west, 1), (link.east, -1)] key side {
    sill = doorway(sky.mobile, pose.spots, floor, side)
    <ellipse class="doorway" cx={sill.x} cy={sill.y - 70} rx="85" ry="135"/>
  }
}

// These figures can still be read when the picture is small, as on a phone.
view SizedMisses(now: Snapshot, text_size: F64) {
  // The picture's size in pixels, before any zoom.
  var width = usual_width
  var height = usual_height

  fn follow_size(part: Element) {
    picture = part.closest(".stage") else return
    ResizeObserver(_ => {
      @width = F64(picture.client_width)
      @height = F64(picture.client_height)
    }).observe(picture)
  }

  <g on.mount={follow_size(element)}>
    <Misses
      ways={now.misses}
      font_size={max(text_size, motion.camera.grain(@width, @height) * 10.0).to_int_clamped()}
      taken={if @shows_loads { load_plots(now, text_size.to_int_clamped()) } else { [] }}
      frame={motion.camera.all_in_view(@width, @height)}
    />
  </g>
}

// A load's label is halfway up its piece's rope.
fn label_point(piece: Piece, spot: Point) -> Point { spot.moved(0, -piece.rope / 2) }

fn load_plots(now: Snapshot, font_size: Int) -> List<Plot> {
  List.filled_by(now.loads.size, at => {
    middle = label_point(sky.mobile.pieces[at], now.pose.spots[at])
    Plot.for_words(kilograms(now.loads[at]), font_size, middle)
  })
}

view LoadLabel(at: Int, pose: Pose, load: Int) {
  piece = sky.mobile.pieces.get(at) else return
  spot = pose.spots.get(at) else return
  middle = label_point(piece, spot)

  <text class="load" x={middle.x} y={middle.y} dy="0.35em">{kilograms(load)}</text>
}

// An element captures the pointer only if it hears moves as well as presses. So the empty
// `on.pointermove` keeps a drag going outside the picture. The moves bubble up to the <svg>.
view HungPiece(at: Int, pose: Pose) {
  piece = sky.mobile.pieces.get(at) else return
  spot = pose.spots.get(at) else return

  <g
    id="piece-{at}"
    class="piece {piece.kind.name}"
    class.is-knocking={sky.report.knocking.has(at)}
    class.is-suggested={advice.suggestion?.change.at == at}
    role="button"
    tabindex="0"
    aria-label={piece_name(sky.mobile, at)}
    aria-pressed={hand.selected == at}
    transform="translate({spot.x} {spot.y}) rotate({degrees(pose.leans[at]).round_to(2)})"
    on.pointerdown={
      pinches.withhold(event)
      if not pinches.includes(event) { pointer.grab(at, event) }
    }
    on.pointermove={}
    on.click={if event.click_count == 0 { hand.select(at) }}
    on.keydown={arrow_keys.press(at, event)}
    on.keydown.enter={hand.select(at)}
    on.keydown.space.prevent={hand.select(at)}
  >
    <Grip piece={piece}/>
    <rooms.Hung piece={piece}/>
  </g>
}

// The area that can be pressed, which is also the outline of a selected piece.
view Grip(piece: Piece) {
  kind = piece.kind

  if kind == :beam {
    <rect
      class="grip"
      x={-left_arm(piece) - 55}
      y="-55"
      width={piece.span + 110}
      height="110"
      rx="55"
    />
  } else {
    <rect
      class="grip"
      x={-kind.width / 2 - 30}
      y="-25"
      width={kind.width + 60}
      height={kind.height + 50}
      rx="40"
    />
  }
}
