// Notes, and the distances between them.

// A note without its octave, counted in semitones up from C. It also names a major key.
pub type PitchClass = Int where 0 <= it < 12

// A note as MIDI numbers it, where middle C is 60.
pub type Note = Int where 0 <= it <= 127

// A pitch that may lie between two notes. It's counted in cents, so middle C is 6000.
pub type Pitch = Int where 0 <= it <= 12_700

// These two are in cents.
pub const semitone = 100
pub const octave = 1200

pub fn class_of(semitones: Int) -> PitchClass {
  claim (semitones - result) % 12 == 0

  semitones.floor_mod(12)
}

// The first note at or above `low` that belongs to `class`.
pub fn first_from(low: Note, class: PitchClass) -> Note {
  require low <= 116
  claim low <= result < low + 12 and result % 12 == class

  low + class_of(class - low)
}

// Gospel musicians name the black keys by their flats.
pub table name(class: PitchClass) -> Str {
  0    => "C"
  1    => "D♭"
  2    => "D"
  3    => "E♭"
  4    => "E"
  5    => "F"
  6    => "G♭"
  7    => "G"
  8    => "A♭"
  9    => "A"
  10   => "B♭"
  else => "B"
}

// The tuning is equal temperament, with the A above middle C at 440 Hz.
pub fn hertz(pitch: Pitch) -> F64 { 440.0 * 2.0.pow(F64(pitch - 6900) / F64(octave)) }

expect name(class_of(60)) == "C" and name(class_of(-2)) == "B♭"
expect List.filled_by(12, class => name(class)).join(" ") == "C D♭ D E♭ E F G♭ G A♭ A B♭ B"
expect first_from(53, 5) == 53 and first_from(53, 4) == 64
expect hertz(5700) == 220.0 and hertz(6000).to_fixed(2) == "261.63"
