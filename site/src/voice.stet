// The howl, which is a tone that glides up, holds and falls away.
import browser

const seconds = 2.4

// A browser only allows sound after a click, so it's off whenever the page opens.
pub var is_on = false
var audio: AudioContext? = none

// Turning the sound on plays a howl, so that the real one won't come as a shock.
pub fn toggle() {
  @is_on = not @is_on
  if @audio is none and window.supports("AudioContext") { @audio = AudioContext() }
  howl()
}

pub fn howl() {
  if not @is_on { return }
  context = @audio else return
  start = context.current_time

  throat = OscillatorNode(context, type: :triangle)
  glide(throat.frequency, start, [(0.0, 330.0), (0.15, 640.0), (0.7, 600.0), (1.0, 410.0)])
  volume = GainNode(context)
  glide(volume.gain, start, [(0.0, 0.0), (0.1, 0.16), (0.7, 0.13), (1.0, 0.0)])
  throat.connect(volume)
  volume.connect(context.destination)
  throat.start(start)
  throat.stop(start + seconds)
}

// Each point is a fraction of the way through the howl, and the value to have reached by then.
fn glide(setting: AudioParam, start: F64, points: [(F64, F64)]) {
  setting.set_value_at_time(points[0].1, start)
  for (fraction, level) in points[1..] {
    setting.linear_ramp_to_value_at_time(level, start + fraction * seconds)
  }
}
