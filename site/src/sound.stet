// The page's few sounds, which are all made on the spot.
import browser
import storage
import ./rules/cats { Cat }

live muted = storage.slot("too-many-cats-muted", false)

pub live is_muted = @muted.value

var audio: AudioContext? = none

// A browser allows sound only after a click or a key press, so this is called at each of those.
pub fn wake() {
  if @audio is none and window.supports("AudioContext") { @audio = AudioContext() }
}

pub fn toggle() { @muted.set(not @is_muted) }

// The five cats make a pentatonic scale, so any of them sound well together.
table pitch_of(cat: Cat) -> F64 {
  :cocoa => 261.63
  :soot  => 293.66
  :earl  => 329.63
  :mango => 392.0
  :tofu  => 440.0
}

pub fn plop(cat: Cat) { chime(pitch_of(cat), 0.0, 0.15) }

pub fn fanfare() {
  for index, pitch in Cat.all.map(pitch_of).sorted() { chime(2.0 * pitch, 0.1 * F64(index), 0.9) }
}

// A purr is a slow buzz with its edge taken off, which swells and fades like a breath.
pub fn purr(seconds: F64) {
  context = speaker() else return
  buzz = OscillatorNode(context, frequency: 26, type: :sawtooth)
  muffle = BiquadFilterNode(context, frequency: 320, type: :lowpass)
  buzz.connect(muffle)
  muffle.connect(envelope(context, context.current_time, seconds * 0.4, seconds, 0.3))
  buzz.start(context.current_time)
  buzz.stop(context.current_time + seconds)
}

fn chime(pitch: F64, delay: F64, seconds: F64) {
  context = speaker() else return
  start = context.current_time + delay
  tone = OscillatorNode(context, frequency: pitch, type: :sine)
  tone.connect(envelope(context, start, 0.01, seconds, 0.07))
  tone.start(start)
  tone.stop(start + seconds)
}

fn envelope(context: AudioContext, start: F64, rise: F64, seconds: F64, peak: F64) -> GainNode {
  volume = GainNode(context, gain: 0)
  volume.gain.set_value_at_time(0, start)
  volume.gain.linear_ramp_to_value_at_time(peak, start + rise)
  volume.gain.linear_ramp_to_value_at_time(0, start + seconds)
  volume.connect(context.destination)
  volume
}

fn speaker() -> AudioContext? {
  if @is_muted { none } else { @audio }
}
