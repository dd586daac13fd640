// The picture of the monastery. Its units are centimeters.
import extra/zoomable { Zoomable }
import ./art/kite { Kite }
import ./art/rooms
import ./camera { Camera, kite_scale }
import ./loads { rope_loads }
import ./names { piece_name }
import ./pose { Pose, degrees, left_arm }
import ./scene { whereabouts }
import ./workshop

pub view Stage() {
  live camera = Camera.framing(workshop.day)
  live scene = workshop.day.scenes[0]
  live loads = rope_loads(workshop.mobile, whereabouts(@scene.residents))

  <Zoomable label="The monastery" fills={true} most={4.0} class="stage">
    <svg class="monastery" viewBox="{@camera.left} {@camera.top} {@camera.width} {@camera.height}">
      <Kite scale={kite_scale(workshop.mobile.lift)}/>
      for at, load in @loads key at { <Rope at={at} pose={@scene.pose} load={load}/> }
      for at in 0..workshop.mobile.pieces.size { <HungPiece at={at} pose={@scene.pose}/> }
    </svg>
  </Zoomable>
}

// A rope is drawn thicker the more it carries.
view Rope(at: Int, pose: Pose, load: Int) {
  piece = workshop.mobile.pieces.get(at) else return
  spot = pose.spots.get(at) else return
  thickness = (3.0 + F64(load).sqrt() / 6.0).round()

  <line
    class="rope"
    x1={spot.x}
    y1={spot.y - piece.rope}
    x2={spot.x}
    y2={spot.y}
    stroke-width={thickness}
  />
}

view HungPiece(at: Int, pose: Pose) {
  piece = workshop.mobile.pieces.get(at) else return
  spot = pose.spots.get(at) else return

  <g
    class="piece {piece.kind.name}"
    aria-label={piece_name(workshop.mobile, at)}
    transform="translate({spot.x} {spot.y}) rotate({degrees(pose.leans[at]).round_to(2)})"
  >
    if piece.kind == :beam {
      <rooms.Beam left={-left_arm(piece)} right={piece.span - left_arm(piece)}/>
    } else {
      <rooms.Drawing kind={piece.kind}/>
    }
  </g>
}
