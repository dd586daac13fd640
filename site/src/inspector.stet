// The selected piece's figures and settings.
import icons { Icon }
import ./changes { levelest_knot, with_setting }
import ./clock
import ./hand
import ./loads { rope_loads }
import ./names { kilograms, lean_text, piece_name, setting_text }
import ./pieces { Setting }
import ./scene { whereabouts }
import ./sky
import ./swipes { RangeInput }
import ./trials
import ./workshop

pub view Inspector() {
  <section class="inspector" aria-label="Selected piece">
    if hand.selected is some(at) {
      <Details key={at} at={at}/>
    } else {
      <ul class="hints">
        <li><Icon name={icons.move_vertical}/>"Drag a piece up or down to change its rope."</li>
        <li>
          <Icon name={icons.move_horizontal}/>
          "Drag a beam sideways to move its knot, or a room to stretch its beam."
        </li>
        <li>
          <Icon name={icons.footprints}/>
          "A bridge can cross a gap of 4 m, with a step of up to 0.6 m."
        </li>
      </ul>
    }
  </section>
}

fn pick_copy() {
  hand.pick_copy()

  // On a phone, the hooks may have been scrolled away.
  if hand.pickup is not none { Window.scroll_into_view("sky") }
}

view Details(at: Int) {
  live rooms = whereabouts(clock.scene.residents)

  fn level_beam() {
    knot = levelest_knot(sky.mobile, at, @rooms)
    workshop.change_to(with_setting(sky.mobile, at, :knot, knot))
  }

  piece = sky.mobile.pieces.get(at) else return

  <header>
    <h3>{piece_name(sky.mobile, at)}</h3>
    <button class="icon ghost small" aria-label="Close" on.click={hand.put_down()}>
      <Icon name={icons.x}/>
    </button>
  </header>
  <p class="reading">
    "Its rope carries {kilograms(rope_loads(sky.mobile, @rooms)[at])}."
    if piece.kind == :beam { " It {lean_text(clock.scene.pose.leans[at])}." }
  </p>
  for setting in piece.kind.settings() { <Slider at={at} setting={setting}/> }
  <div class="row">
    if piece.kind == :beam {
      <button
        class="small"
        data-tip="Moves the knot to suit where everyone is now"
        on.click={level_beam()}
      >
        "Level it"
      </button>
    }
    <button class="small" data-tip="What hangs from it is copied too" on.click={pick_copy()}>
      "Copy it"
    </button>
    <button
      class="small"
      data-tip="What hangs from it comes down too"
      on.click={workshop.take_down()}
    >
      "Take it down"
    </button>
  </div>
}

view Slider(at: Int, setting: Setting) {
  // A slider loses the focus after the next drag has begun, so it ends only a trial of its own.
  fn owns_trial() -> Bool { trials.current?.owner == trials.Owner.slider(setting) }

  fn begin_trial() {
    if not owns_trial() { trials.begin(:slider(setting)) }
  }

  fn slide_to(amount: Int) {
    begin_trial()
    sky.show(with_setting(sky.mobile, at, setting, amount))
  }

  piece = sky.mobile.pieces.get(at) else return
  amount = setting.of(piece)
  shown = setting_text(setting, amount)

  <label class="setting">
    <span>{setting.title}</span>
    <RangeInput
      aria-label={setting.title}
      aria-valuetext={shown}
      min={setting.least}
      max={setting.most}
      step={setting.step}
      amount={amount}
      keeps_aim={owns_trial()}
      on.aim={begin_trial()}
      on.slide={slide_to(value)}
      on.release={if owns_trial() { trials.keep() }}
      on.cancel={if owns_trial() { trials.drop() }}
    />
    <output>{shown}</output>
  </label>
}
