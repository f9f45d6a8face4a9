// The clicks of the dice, and a chime for a finished block.
import browser
import storage

live muted = storage.slot("block-of-dice.muted", false)
pub live is_muted = @muted.value

// A browser allows sound only after a click or a key press, so this is made for the first one.
var audio: AudioContext? = none

pub fn toggle() { @muted.set(not @is_muted) }

pub fn tick() { ring(820.0, seconds: 0.04, loudness: 0.08) }

pub fn knock() {
  ring(310.0, seconds: 0.09, loudness: 0.22)
  ring(1150.0, seconds: 0.03, loudness: 0.07)
}

pub fn chime() {
  for at, frequency in [523.25, 659.25, 783.99, 1046.5] {
    ring(frequency, seconds: 0.9, loudness: 0.11, delay: 0.11 * F64(at))
  }
}

fn ring(frequency: F64, seconds: F64 = 0.1, loudness: F64 = 0.1, delay: F64 = 0.0) {
  if @is_muted { return }
  if @audio is none and window.supports("AudioContext") { @audio = AudioContext() }
  context = @audio else return
  start = context.current_time + delay
  tone = OscillatorNode(context, frequency: frequency, type: :triangle)
  volume = GainNode(context)
  volume.gain.set_value_at_time(loudness, start)
  volume.gain.exponential_ramp_to_value_at_time(0.001, start + seconds)
  tone.connect(volume)
  volume.connect(context.destination)
  tone.start(start)
  tone.stop(start + seconds)
}
