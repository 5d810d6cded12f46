// A voice is a sawtooth wave, shaped by four resonances of the throat. Moving them makes vowels.
import ../chart { Vowel }

// Both are in hertz.
pub data Formant { center: F64, width: F64 }

pub fn Formant.sharpness(self) -> F64 { @center / @width }

pub const formant_count = 4
const widths = [130.0, 150.0, 240.0, 340.0]

table centers(vowel: Vowel) -> List<F64> {
  :ah => [750.0, 1150.0, 2800.0, 3500.0]
  :eh => [560.0, 1750.0, 2600.0, 3500.0]
  :ee => [330.0, 2100.0, 2900.0, 3700.0]
  :oh => [480.0, 850.0, 2750.0, 3400.0]
  :oo => [350.0, 800.0, 2650.0, 3400.0]
}

// `brightness` is above 1 for a smaller throat. On a high note a singer opens her jaw, which keeps
// the resonances from falling below the note's harmonics.
pub fn formants(vowel: Vowel, hertz: F64, brightness: F64) -> List<Formant> {
  List.filled_by(formant_count, i => {
    lowest = 1.1 * hertz * F64(i + 1)
    Formant { center: max(centers(vowel)[i] * brightness, lowest), width: widths[i] }
  })
}

// How much a resonant low-pass filter strengthens a sine wave.
fn Formant.gain_at(self, hertz: F64) -> F64 {
  ratio = hertz / @center
  1.0 / (1.0 - ratio * ratio).hypot(ratio / @sharpness())
}

// How strongly a note comes through the formants. Dividing by this makes every note equally loud.
pub fn strength(shape: [Formant], hertz: F64) -> F64 {
  var power = 0.0
  for harmonic in 1..=48 {
    var amplitude = 1.0 / F64(harmonic)
    for formant in shape { amplitude *= formant.gain_at(hertz * F64(harmonic)) }
    power += amplitude * amplitude
  }

  power.sqrt()
}

// Sliding out of a closed vowel is heard as a consonant, as "ee-ah" is heard as "jah".
pub fn onset(word: Str) -> Vowel? {
  match try word.bytes.first() {
    'j' | 'y' => :ee
    'l' | 'm' => :oo
    else => none
  }
}

expect Formant { center: 500.0, width: 100.0 }.gain_at(500.0) == 5.0
expect formants(:oo, 200.0, 1.0)[0].center == 350.0 and formants(:oo, 700.0, 1.0)[0].center > 700.0
expect strength([], 220.0).to_fixed(2) == "1.27"
expect onset("jah") == :ee and onset("Hal") is none
