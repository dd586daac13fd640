// The bell that's rung for each office. It's silent until the player asks for it.
import browser
import ./clock
import ./hours { Office }

pub var is_on = false

// A browser allows sound only after a click, so this is made when the bell is switched on.
var audio: AudioContext? = none

table pitch_of(office: Office) -> F64 {
  :tending    => 392.0
  :supper     => 329.6
  :meditation => 261.6
  :sleep      => 196.0
}

pub fn switch() {
  @is_on = not @is_on
  if @audio is none and window.supports("AudioContext") { @audio = AudioContext() }
  ring()
}

task ring_for_each_office {
  restart on clock.office

  if clock.is_running { ring() }
}

fn ring() {
  if not @is_on { return }
  Speaker.strike(pitch_of(clock.office))
}

// The sound goes through a port, so that a test can listen.
pub port Speaker {
  strike(pitch: F64)
}

pub data WebAudio {}

// A bell's overtones aren't whole multiples of its pitch, and the higher ones die sooner.
const overtones = [0.5, 1.0, 2.02, 2.76, 4.1]

pub WebAudio is Speaker {
  fn strike(self, pitch: F64) {
    context = bell.audio else return
    now = context.current_time
    for overtone in overtones {
      end = now + 6.0 / (1.0 + overtone)
      tone = OscillatorNode(context, frequency: pitch * overtone)
      volume = GainNode(context)
      volume.gain.set_value_at_time(0.12 / (1.0 + overtone), now)
      volume.gain.exponential_ramp_to_value_at_time(0.0001, end)
      tone.connect(volume)
      volume.connect(context.destination)
      tone.start(now)
      tone.stop(end)
    }
  }
}
