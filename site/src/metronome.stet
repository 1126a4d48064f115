// A click on each count, for marking the piece without the music.
import browser

pub var is_on = false

// A browser allows sound only after a click or a key press, so this is made when it's switched on.
var audio: AudioContext? = none

pub fn toggle() {
  @is_on = not @is_on
  if @audio is none and window.supports("AudioContext") { @audio = AudioContext() }
}

// The first count of each eight is higher than the rest.
pub fn click(count: Int) {
  if not @is_on { return }
  context = @audio else return
  now = context.current_time
  tone = OscillatorNode(context, frequency: if count % 8 == 1 { 1320.0 } else { 880.0 })
  volume = GainNode(context)
  volume.gain.set_value_at_time(0.25, now)
  volume.gain.exponential_ramp_to_value_at_time(0.001, now + 0.06)
  tone.connect(volume)
  volume.connect(context.destination)
  tone.start(now)
  tone.stop(now + 0.06)
}
