// The organ, the handclaps and the tambourine. `start` is when the score begins, on the audio
// clock.
import browser
import ../pitch
import ../voicing { Part }
import ./patch { Patch }
import ./score { Score }

// The organ doubles the choir, and only draws stops that are octaves. So it can't add a note that
// the arranger left out.
const stops = [0.0, 1.0, 0.7, 0.0, 0.35, 0.0, 0.0, 0.0, 0.14]

pub fn play_organ(edit patch: Patch, score: Score, start: F64) {
  context = patch.context
  wave = PeriodicWave(context, imag: stops)
  fader = patch.fader(0.0)
  whirl = patch.start(OscillatorNode(context, frequency: 6.6)).connect(GainNode(context, gain: 7))
  for part in Part.all {
    pipe = patch.start(OscillatorNode(context, periodic_wave: wave))
    whirl.connect(pipe.detune)
    pipe.connect(GainNode(context, gain: if part == :bass { 2.6 } else { 1.0 })).connect(fader)
    drop = if part == :bass { pitch.octave } else { 0 }
    for entry in score.entries {
      hertz = pitch.hertz(entry.parts[Int(part)] - drop)
      pipe.frequency.set_value_at_time(hertz, start + entry.from)
    }
  }

  for entry in score.entries {
    fader.gain.set_target_at_time(0.03, start + entry.from, 0.015)
    fader.gain.set_target_at_time(0, start + entry.to - 0.04, 0.04)
  }
}

pub fn clap(patch: Patch, score: Score, start: F64) {
  fader = noise_around(patch, hertz: 1400.0, pan: -0.15)
  for at in score.claps {
    // Many hands never land at quite the same moment.
    for (offset, decay) in [(-0.012, 0.004), (0.0, 0.005), (0.013, 0.028)] {
      strike(fader, start + at + offset, 0.9, decay)
    }
  }
}

pub fn shake_tambourine(patch: Patch, score: Score, start: F64) {
  fader = noise_around(patch, hertz: 8500.0, pan: 0.5)
  for at in score.jingles { strike(fader, start + at, 0.08, 0.04) }
}

fn noise_around(patch: Patch, hertz: F64, pan: F64) -> GainNode {
  fader = patch.fader(pan)
  filter = BiquadFilterNode(patch.context, type: :bandpass, frequency: hertz, q: 1.4)
  patch.noise.connect(filter).connect(fader)
  fader
}

fn strike(fader: GainNode, at: F64, volume: F64, decay: F64) {
  fader.gain.set_value_at_time(volume, at)
  fader.gain.set_target_at_time(0, at + 0.001, decay)
}
