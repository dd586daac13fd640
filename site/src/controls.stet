// The clock's face, and the controls that move it.
import icons { Icon }
import ./bell
import ./clock
import ./hours { clock_time, day_length }
import ./names { roll_call }
import ./sky
import ./swipes { RangeInput }

pub view ClockFace() {
  <div class="clock-face">
    <p class="hour"><time>{clock_time(clock.minute)}</time><span>{clock.office.title}</span></p>
    <p class="roll-call">{roll_call(sky.mobile, clock.scene.residents)}</p>
  </div>
}

pub view PlayButtons() {
  <div class="play-buttons">
    <button
      class="icon primary"
      aria-label={if clock.is_running { "Pause" } else { "Play" }}
      on.click={clock.play_or_pause()}
    >
      <Icon name={if clock.is_running { icons.pause } else { icons.play }}/>
    </button>
    <button
      class="icon ghost"
      aria-label="Hurry"
      data-tip="Hurry"
      aria-pressed={clock.is_hurrying}
      on.click={clock.switch_pace()}
    >
      <Icon name={icons.fast_forward}/>
    </button>
    <button
      class="icon ghost"
      aria-label="Sound the bell"
      data-tip="Sound the bell"
      aria-pressed={bell.is_on}
      on.click={bell.switch()}
    >
      <Icon name={if bell.is_on { icons.bell_ring } else { icons.bell_off }}/>
    </button>
  </div>
}

pub view TimeSlider() {
  <RangeInput
    aria-label="Time of day"
    aria-valuetext={clock_time(clock.minute)}
    min="0"
    max={day_length}
    amount={clock.minute}
    on.slide={clock.stop_at(value)}
  />
}
