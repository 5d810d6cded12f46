// One singer, or several who share a part. Times are in seconds on the audio clock.
import browser
import ../chart { Vowel }
import ../pitch { Pitch }
import ../voicing { Part }
import ./patch { Patch }
import ./vowels

// Each singer is out of tune by one of the `detunes`, in cents. They cancel out, so that the part
// as a whole is exactly on its note.
pub data Character { brightness: F64, pan: F64, volume: F64, detunes: List<F64> = [-7.0, 0.0, 7.0] }

pub const lead = Character { brightness: 1.0, pan: 0.0, volume: 0.27, detunes: [0.0] }

pub table character(part: Part) -> Character {
  :bass    => Character { brightness: 0.87, pan: 0.4, volume: 0.12 }
  :tenor   => Character { brightness: 0.94, pan: 0.25, volume: 0.1 }
  :alto    => Character { brightness: 1.04, pan: -0.2, volume: 0.1 }
  :soprano => Character { brightness: 1.12, pan: -0.45, volume: 0.125 }
}

const vibrato_cents = 16
const breath = 0.05

pub type Voice {
  character: Character,
  singers: List<OscillatorNode>,
  effort: GainNode,
  throat: List<BiquadFilterNode>,
  fader: GainNode,
}

pub fn Voice.new(edit patch: Patch, character: Character) -> Voice {
  context = patch.context
  effort = GainNode(context, gain: 0, channel_count: 1, channel_count_mode: :explicit)
  patch.noise.connect(GainNode(context, gain: breath)).connect(effort)

  var singers = List<OscillatorNode>()
  for detune in character.detunes {
    singer = patch.start(OscillatorNode(context, type: :sawtooth, detune: detune))

    // No two singers waver at the same rate, which is what makes them sound like a crowd.
    rate = 5.3 * character.brightness + 0.061 * detune
    vibrato = patch.start(OscillatorNode(context, frequency: rate))
    vibrato.connect(GainNode(context, gain: vibrato_cents)).connect(singer.detune)
    singer.connect(effort)
    singers.push(singer)
  }

  throat = List.filled_by(vowels.formant_count, _ => BiquadFilterNode(context, type: :lowpass))
  fader = patch.fader(character.pan)
  var last: AudioNode = effort
  for filter in throat { last = last.connect(filter) }

  // A real throat has more resonances above these four, so this puts their brightness back.
  last.connect(BiquadFilterNode(context, type: :highshelf, frequency: 2200, gain: 9)).connect(fader)
  Voice { character, singers, effort, throat, fader }
}

// Moves to a note and a vowel. `glide` is the time that it takes to get most of the way there.
pub fn Voice.shape(self, sung: Pitch, vowel: Vowel, at: F64, glide: F64) {
  hertz = pitch.hertz(sung)
  formants = vowels.formants(vowel, hertz, @character.brightness)
  for singer in @singers { singer.frequency.set_target_at_time(hertz, at, glide) }
  for i, formant in formants {
    @throat[i].frequency.set_target_at_time(formant.center, at, glide)

    // A low-pass filter takes its sharpness in decibels.
    @throat[i].q.set_target_at_time(20.0 * formant.sharpness().log10(), at, glide)
  }

  @effort.gain.set_target_at_time(1.0 / vowels.strength(formants, hertz), at, glide)
}

pub fn Voice.swell(self, at: F64) { @fader.gain.set_target_at_time(@character.volume, at, 0.035) }

pub fn Voice.fade(self, at: F64, glide: F64) { @fader.gain.set_target_at_time(0, at, glide) }

// Starts a note that's held until the patch is silenced.
pub fn Voice.come_in(self, sung: Pitch, vowel: Vowel, at: F64) {
  @shape(sung, vowel, at, 0.003)
  @swell(at + 0.03)
}

// The voice finds its note in the breath before `from`, so that it comes in on pitch.
pub fn Voice.sing(self, sung: Pitch, word: Str, vowel: Vowel, from: F64, to: F64) {
  @shape(sung, vowels.onset(word) else vowel, from - 0.04, 0.012)
  @shape(sung, vowel, from + 0.03, 0.03)
  @swell(from)
  release = 0.04 + 0.08 * (to - from)
  @fade(to - release, release / 2.0)
}
