import widgets/dialog
import widgets/toasts
import widgets/tooltips
import ./art/backdrop { Backdrop }
import ./bell { Speaker, WebAudio }
import ./clock
import ./commands
import ./daylight { light_at }
import ./hand
import ./inspector { Inspector }
import ./lesson_panel { LessonPanel, LessonTabs }
import ./names { pickup_name }
import ./pinches
import ./stage { Stage }
import ./timeline { Timeline }
import ./toolbar { Toolbar }
import ./tray { LiftGauge, Tray }

with Speaker = WebAudio {}

view Page() {
  <main class="app light" on.keydown={commands.press_key(event)}>
    <aside class="side-panel">
      <header><h1>"The Hanging Monastery"</h1></header>
      <LessonTabs/>
      <LessonPanel/>
      <LiftGauge/>
      <Inspector/>
    </aside>
    <Sky/>
    <Timeline/>
    <commands.Help/>
    <dialog.ConfirmDialog/>
    <toasts.ToastList/>
    <tooltips.Tooltips/>
  </main>
}

view Sky() {
  live light = light_at(clock.minute)

  // Every drawing is restyled when this changes, so it moves in steps.
  live night = (@light.night * 25.0).round() / 25.0

  <section
    id="sky"
    class="sky"
    class.is-dark={@night > 0.4}
    style.--night={@night}
    aria-label="The sky"
    on.pointerdown={pinches.land(event)}
    on.pointerup={pinches.lift(event)}
    on.pointercancel={pinches.lift(event)}
  >
    <Backdrop light={@light} time={clock.time}/>
    <Tray/>
    <Stage/>
    <Toolbar/>
    <Prompt/>
  </section>
}

view Prompt() {
  if hand.pickup is some(pickup) {
    <div class="prompt" role="status">
      <p>"Choose a hook for the {pickup_name(pickup)}."</p>
      <button class="small" on.click={hand.put_down()}>"Cancel"</button>
    </div>
  } else if clock.has_run_out {
    <div class="prompt" role="status">
      <p>
        "The day is over, and {clock.stranded.with_noun("resident", "residents")} never got home."
      </p>
      <button class="small" on.click={clock.start_day()}>"Watch it again"</button>
    </div>
  }
}
