import browser
import ./twang { Twang }

pub var is_on = true

// A browser allows sound only after a click or a key press, so this is made for the first snip.
var audio: AudioContext? = none

pub fn toggle() { @is_on = not @is_on }

// A bright tone that slides down and quickly loses its overtones sounds like a plucked string.
pub fn play(twang: Twang) {
  if not @is_on { return }
  if @audio is none and window.supports("AudioContext") { @audio = AudioContext() }
  context = @audio else return
  (start, end) = (context.current_time, context.current_time + twang.noise().seconds)

  tone = OscillatorNode(context, type: :sawtooth)
  filter = BiquadFilterNode(context, q: 7.0)
  volume = GainNode(context)
  slide(tone.frequency, twang.hertz() * 1.5, twang.hertz(), start, start + 0.07)
  slide(filter.frequency, twang.hertz() * 16.0, twang.hertz(), start, end)
  slide(volume.gain, twang.noise().volume, 0.001, start, end)

  tone.connect(filter)
  filter.connect(volume)
  volume.connect(context.destination)
  tone.start(start)
  tone.stop(end)
}

fn slide(setting: AudioParam, from: F64, to: F64, start: F64, end: F64) {
  setting.set_value_at_time(from, start)
  setting.exponential_ramp_to_value_at_time(to, end)
}
