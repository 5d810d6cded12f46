// The guide's voice. `start` is when the score begins, on the audio clock.
import browser
import ../pitch
import ./patch { Patch }
import ./score { Hum }

// Its overtones are all octaves, so it can't add any note but home. They carry a low home note
// through a phone's speaker.
const overtones = [0.0, 1.0, 0.45, 0.0, 0.2]
const volume = 0.07

// These are in seconds.
const swell = 0.08
const fade = 0.08

// It has no echo, and has faded out by its end, so nothing of it is left in the phrase that
// follows.
pub fn sing(edit patch: Patch, hum: Hum, start: F64) {
  context = patch.context
  wave = PeriodicWave(context, imag: overtones)
  singer = OscillatorNode(context, periodic_wave: wave, frequency: pitch.hertz(hum.pitch))
  fader = GainNode(context, gain: 0)
  patch.start(singer).connect(fader).connect(patch.dry_output)

  (from, to) = (start + hum.from, start + hum.to)
  fader.gain.set_value_at_time(0, from)
  fader.gain.linear_ramp_to_value_at_time(volume, from + swell)
  fader.gain.set_value_at_time(volume, to - fade)
  fader.gain.linear_ramp_to_value_at_time(0, to)
}
