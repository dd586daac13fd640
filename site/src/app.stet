import ./art/backdrop { Backdrop }
import ./clock
import ./daylight { light_at }
import ./controls { ClockFace, PlayButtons, TimeSlider }
import ./stage { Stage }

view Page() {
  <main class="app light">
    <Sky/>
    <section class="timeline" aria-label="The day"><PlayButtons/><TimeSlider/></section>
  </main>
}

view Sky() {
  live light = light_at(clock.minute)

  // Every drawing is restyled when this changes, so it moves in steps.
  live night = (@light.night * 25.0).round() / 25.0

  <section class="sky" class.is-dark={@night > 0.4} style.--night={@night} aria-label="The sky">
    <Backdrop light={@light} time={clock.time}/>
    <Stage/>
    <ClockFace/>
  </section>
}
