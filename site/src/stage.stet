// The picture of the monastery. Its units are centimeters.
import extra/zoomable { Zoomable }
import ./art/kite { Kite }
import ./art/people { Bridge, Miss, Person }
import ./art/rooms
import ./camera { Camera, kite_scale }
import ./clock
import ./hooks { OfferedHooks }
import ./names { piece_name }
import ./pose { Pose, degrees, left_arm }
import ./snapshot { Snapshot }
import ./workshop

pub view Stage() {
  live camera = Camera.framing(workshop.day)
  live text_size = (@camera.grain(900.0, 580.0) * 12.0).round()
  live now = Snapshot(workshop.day, clock.time)

  <Zoomable label="The monastery" fills={true} most={4.0} class="stage">
    <svg
      class="monastery"
      font-size={@text_size}
      viewBox="{@camera.left} {@camera.top} {@camera.width} {@camera.height}"
    >
      <Kite scale={kite_scale(workshop.mobile.lift)}/>
      for at, load in @now.loads key at { <Rope at={at} pose={@now.pose} load={load}/> }
      for at in 0..workshop.mobile.pieces.size { <HungPiece at={at} pose={@now.pose}/> }
      for way in @now.bridges key way.link { <Bridge way={way}/> }
      for number, figure in @now.figures key number { <Person figure={figure} number={number}/> }
      for way in @now.misses key way.link { <Miss way={way}/> }
      if workshop.in_hand is some(kind) {
        <OfferedHooks kind={kind} pose={@now.pose} size={@text_size}/>
      }
    </svg>
  </Zoomable>
}

// A rope is drawn thicker the more it carries.
view Rope(at: Int, pose: Pose, load: Int) {
  piece = workshop.mobile.pieces.get(at) else return
  spot = pose.spots.get(at) else return
  thickness = (3.0 + F64(load).sqrt() / 6.0).round()

  <line
    class="rope"
    x1={spot.x}
    y1={spot.y - piece.rope}
    x2={spot.x}
    y2={spot.y}
    stroke-width={thickness}
  />
}

view HungPiece(at: Int, pose: Pose) {
  piece = workshop.mobile.pieces.get(at) else return
  spot = pose.spots.get(at) else return

  <g
    class="piece {piece.kind.name}"
    aria-label={piece_name(workshop.mobile, at)}
    transform="translate({spot.x} {spot.y}) rotate({degrees(pose.leans[at]).round_to(2)})"
  >
    if piece.kind == :beam {
      <rooms.Beam left={-left_arm(piece)} right={piece.span - left_arm(piece)}/>
    } else {
      <rooms.Drawing kind={piece.kind}/>
    }
  </g>
}
