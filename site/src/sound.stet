// Small sounds. Each needle rings as it lands, higher for more crossings.
import browser
import storage
import ./drawing/needles
import ./rules/needle { Reading }

live muted = storage.slot("muted", false)
pub live is_on = not @muted.value

pub fn toggle() { @muted.set(@is_on) }

// A browser allows sound only after a click or a key press, so this is made for the first note.
var audio: AudioContext? = none

// Any notes of a pentatonic scale sound well together. These are semitones above the lowest.
const scale: [Int] = [0, 2, 4, 7, 9, 12, 14, 16, 19, 21, 24, 26]

fn pitch(step: Int) -> F64 {
  440.0 * (F64(scale[min(step, scale.size - 1)]) / 12.0).exp2()
}

pub fn play_handful(landed: [Reading]) {
  for turn, reading in landed {
    delay = needles.landing_time(turn)
    if reading.crossings == 0 {
      ring(190.0, delay, lasting: 0.06)
    } else {
      ring(pitch(reading.crossings - 1), delay, lasting: 0.7)
    }
  }
}

pub fn play_snip() {
  ring(2600.0, 0.36, lasting: 0.04)
  ring(1700.0, 0.42, lasting: 0.08)
}

fn ring(frequency: F64, delay: F64, lasting: F64) {
  if not @is_on { return }
  if @audio is none and window.supports("AudioContext") { @audio = AudioContext() }
  context = @audio else return
  start = context.current_time + delay
  tone = OscillatorNode(context, frequency: frequency, type: :sine)
  volume = GainNode(context, gain: 0.0)
  volume.gain.set_value_at_time(0.0, start)
  volume.gain.linear_ramp_to_value_at_time(0.05, start + 0.004)
  volume.gain.exponential_ramp_to_value_at_time(0.0005, start + lasting)
  tone.connect(volume)
  volume.connect(context.destination)
  tone.start(start)
  tone.stop(start + lasting)
}

expect pitch(0) == 440.0 and pitch(5) == 880.0 and pitch(40) == pitch(11)
