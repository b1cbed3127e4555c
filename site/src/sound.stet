// Wooden knocks and a few chimes, which are made as they're needed.
import browser
import storage

pub type Effect = twist | settle(progress: F64) | loosen | stuck | win

live setting = storage.slot("sound", true)
pub live is_on = @setting.value

// A browser allows sound only after a click or a key press, so this is made for the first note.
var audio: AudioContext? = none

pub fn toggle() { @setting.set(not @is_on) }

pub fn save_again() {
  if @setting.has_failed { @setting.set(@is_on) }
}

pub fn play(effect: Effect) {
  if not @is_on { return }
  match effect {
    :twist => strike(190.0, 0.05)
    // The pitch climbs an octave as the cleft fills.
    :settle(progress) => strike(330.0 * progress.exp2(), 0.16)
    :loosen => strike(247.0, 0.1)
    :stuck => for i, pitch in [220.0, 185.0] { strike(pitch, 0.3, delay: F64(i) * 0.13) }
    :win => for i, pitch in [659.3, 784.0, 987.8, 1318.5] {
      strike(pitch, 1.1, delay: F64(i) * 0.14)
    }
  }
}

fn strike(frequency: F64, seconds: F64, delay: F64 = 0.0) {
  if @audio is none and window.supports("AudioContext") { @audio = AudioContext() }
  context = @audio else return
  start = context.current_time + delay
  tone = OscillatorNode(context, frequency: frequency, type: :triangle)
  volume = GainNode(context)
  volume.gain.set_value_at_time(0.14, start)
  volume.gain.exponential_ramp_to_value_at_time(0.001, start + seconds)
  tone.connect(volume)
  volume.connect(context.destination)
  tone.start(start)
  tone.stop(start + seconds)
}
