// The pieces to pick from, and how much more the kite can lift.
import ./art/rooms { Drawing }
import ./hand
import ./names { kilograms }
import ./pickups { Pickup }
import ./pieces { Kind }
import ./sky

table purpose(kind: Kind) -> Str {
  :beam      => "Has a hook at each end. It can also go on a hook that's in use."
  :cell      => "Two residents sleep here. They weigh 60 kg each, which is included."
  :garden    => "The residents tend it from 07:00."
  :refectory => "Supper is served here from 16:00."
  :tower     => "For meditation, from 20:00. A ladder joins its two floors."
  :stone     => "A counterweight, to level a beam or to steady it."
}

pub view Tray() {
  <div class="tray" role="group" aria-label="Pieces">
    for kind in Kind.all { <TrayButton kind={kind}/> }
  </div>
}

view TrayButton(kind: Kind) {
  width = max(kind.width, 420) + 50
  height = max(kind.height, 380)

  <button
    class="plain"
    class.is-too-heavy={kind.burden() > sky.mobile.spare_lift()}
    aria-label="Hang a {kind.title.lower_ascii()}"
    aria-pressed={hand.pickup == Pickup.from_tray(kind)}
    data-tip={purpose(kind)}
    data-tip-side="right"
    on.click={hand.pick(kind)}
  >
    <svg
      class="thumbnail"
      viewBox="{-width / 2} {(kind.height - height) / 2 - 10} {width} {height + 30}"
      aria-hidden="true"
    >
      <Drawing kind={kind}/>
    </svg>
    <span>{kind.title}</span>
    <small>{kilograms(kind.burden())}</small>
  </button>
}

pub view LiftGauge() {
  mobile = sky.mobile

  <div class="lift">
    <p>
      <span>"Carrying {mobile.burden().with_commas()} of {kilograms(mobile.lift)}"</span>
      <span>"{kilograms(mobile.spare_lift())} to spare"</span>
    </p>
    <progress aria-label="Lift in use" max={mobile.lift} value={mobile.burden()}></progress>
  </div>
}
