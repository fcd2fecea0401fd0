// Small watery noises, each a note that slides from one pitch to another.
import browser
import storage
import ./incident { Kind }
import ./rules/race { Outcome }
import ./rules/trim { Trim }

live setting = storage.slot("sound", true)
pub live is_on = @setting.value

// A browser allows sound only after a click or a key press, so this is made for the first note.
var audio: AudioContext? = none

pub fn toggle() { @setting.set(not @is_on) }

pub fn play_trim(trim: Trim) {
  if trim is :pop(_) { slide(1100.0, 250.0, 0.09) } else { slide(320.0, 880.0, 0.14) }
}

pub fn play_incident(kind: Kind) {
  match kind {
    :pinch => slide(760.0, 330.0, 0.2)
    :pickup => slide(600.0, 1400.0, 0.18)
    :shove => slide(110.0, 260.0, 0.3)
    :block | :grounding => slide(190.0, 70.0, 0.25)
  }
}

pub fn play_outcome(outcome: Outcome) {
  tune = if outcome == :lost { [392.0, 349.0, 311.0, 262.0] } else { [523.0, 659.0, 784.0, 1047.0] }
  for i, pitch in tune { slide(pitch, pitch, 0.6, delay: F64(i) * 0.13) }
}

fn slide(from: F64, to: F64, seconds: F64, delay: F64 = 0.0) {
  if not @is_on { return }
  if @audio is none and window.supports("AudioContext") { @audio = AudioContext() }
  context = @audio else return
  start = context.current_time + delay
  (tone, volume) = (OscillatorNode(context), GainNode(context))
  tone.frequency.set_value_at_time(from, start)
  tone.frequency.exponential_ramp_to_value_at_time(to, start + seconds)
  volume.gain.set_value_at_time(0.14, start)
  volume.gain.exponential_ramp_to_value_at_time(0.001, start + seconds)
  tone.connect(volume)
  volume.connect(context.destination)
  tone.start(start)
  tone.stop(start + seconds)
}
