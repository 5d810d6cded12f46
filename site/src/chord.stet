// The chords of a gospel song in a major key.
import ./pitch { PitchClass }

// The tones are for the three upper parts to share.
pub type Chord { pub readonly bass: PitchClass, pub readonly tones: List<PitchClass> }
  claim @tones.size <= 3

pub fn Chord.has(self, note: Int) -> Bool {
  class = pitch.class_of(note)
  class == @bass or @tones.has(class)
}

// A chord's place in its key. The bass and the tones are in semitones above the key's home note.
pub table Numeral       | label: Str | bass: Int | tones: [Int] {
  one                   | "I"        | 0         | [4, 7, 0]
  one_seventh           | "I7"       | 0         | [4, 10, 7]
  one_over_three        | "Iadd9/3"  | 4         | [0, 7, 2]
  one_over_five         | "I/5"      | 7         | [4, 0, 7]
  two_minor             | "ii7"      | 2         | [5, 0, 9]
  two_seventh           | "II7"      | 2         | [6, 0, 9]
  three_minor           | "iii7"     | 4         | [7, 2, 11]
  three_seventh         | "III7"     | 4         | [8, 2, 11]
  four                  | "IV"       | 5         | [9, 0, 5]
  four_minor            | "iv6"      | 5         | [8, 2, 0]
  four_over_one         | "IV/1"     | 0         | [9, 5, 0]
  four_over_five        | "IV/5"     | 7         | [5, 0, 9]
  sharp_four_diminished | "♯iv°7"    | 6         | [0, 3, 9]
  five_seventh          | "V7"       | 7         | [11, 5, 2]
  flat_six              | "♭VI"      | 8         | [0, 3, 8]
  six_minor             | "vi7"      | 9         | [0, 7, 4]
  six_seventh           | "VI7"      | 9         | [1, 7, 4]
  flat_seven            | "♭VII"     | 10        | [2, 5, 10]
}

pub fn Numeral.in_key(self, key: PitchClass) -> Chord {
  Chord { bass: pitch.class_of(key + @bass), tones: @tones.map(tone => pitch.class_of(key + tone)) }
}

// Every voice sings the same note, each in its own octave.
pub fn unison(class: PitchClass) -> Chord { Chord { bass: class, tones: [] } }

// The final key's own chord, without the answer. If the answer would have been its third, the
// second stands in for it, and if it would have been its fifth, the sixth does.
pub fn closing(key: PitchClass, answer: PitchClass) -> Chord {
  require key != answer
  claim result.bass == key and not result.has(answer)

  third = pitch.class_of(key + 4)
  fifth = pitch.class_of(key + 7)
  lower = if third == answer { pitch.class_of(key + 2) } else { third }
  upper = if fifth == answer { pitch.class_of(key + 9) } else { fifth }
  Chord { bass: key, tones: [lower, upper, key] }
}

expect Numeral.five_seventh.in_key(3) == Chord { bass: 10, tones: [2, 8, 5] }
expect closing(2, 0).tones == [6, 9, 2]
expect closing(5, 0).tones == [9, 2, 5]
expect closing(8, 0).tones == [10, 3, 8]
