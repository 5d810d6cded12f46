// Writes the words, rhythms and chord changes of a song, before they have a key.
import random { Rng }
import ./chord { Numeral }

pub type Vowel = ah | eh | ee | oh | oo

// The tune stays within a third of its resting note.
pub const highest_rise = 4
pub type Rise = Int where -highest_rise <= it <= highest_rise

// One sung syllable. `rise` is how far the tune is above its resting note, in semitones, and
// `has_lead` says that the lead holds the key's home note over it.
pub data Cue {
  word: Text,
  vowel: Vowel,
  numeral: Numeral,
  ticks: Int,
  rise: Rise = 0,
  has_lead: Bool = false,
}

// The music swings, so a beat has three ticks.
pub const ticks_per_beat = 3
pub const tick = 170ms

const chorus_words: List<(Text, Vowel)> = [
  ("Hal", :ah), ("le", :eh), ("lu", :oo), ("jah, ", :ah),
  ("hal", :ah), ("le", :eh), ("lu", :oo), ("jah! ", :ah),
  ("Oh ", :oh), ("yes", :eh),
]

// The syllable on which a chorus comes to rest in its key.
pub const arrival = 7

// Each of these fills three bars, and the turn into the next key makes a fourth.
const rhythms = [
  [3, 3, 5, 4, 2, 1, 5, 7, 2, 4],
  [5, 1, 6, 3, 2, 1, 6, 5, 3, 4],
  [3, 2, 6, 4, 2, 3, 4, 6, 2, 4],
]

const tunes = [
  [0, 0, 2, 4, 2, 0, -1, 0, 1, 0],
  [0, 4, 3, 2, 0, 2, 2, 0, 1, 0],
  [-3, 0, 2, 2, 4, 4, 2, 0, 1, 0],
  [4, 0, 0, 2, 3, 3, 1, 0, 1, 0],
]

// Where each chord likes to go. Any four moves from the one chord end on a dominant.
table followers(numeral: Numeral) -> List<Numeral> {
  :one                            => [:one_seventh, :one_over_three, :three_minor, :three_seventh, :six_seventh]
  :one_seventh or :one_over_three => [:four]
  :three_minor or :three_seventh  => [:six_minor, :four]
  :six_seventh                    => [:two_minor]
  :four                           => [:sharp_four_diminished, :four_minor, :one_over_five]
  :six_minor or :two_minor        => [:two_seventh, :one_over_five]
  else                            => [:five_seventh, :four_over_five]
}

// Ways to walk into a key, as chords of that key. Each ends by leaning on its one chord.
const turns: List<List<Numeral>> = [
  [:two_minor, :two_minor, :five_seventh, :five_seventh],
  [:four_over_five, :four_over_five, :five_seventh, :five_seventh],
  [:two_minor, :one_over_three, :four, :four_over_five],
  [:three_minor, :six_seventh, :two_minor, :five_seventh],
  [:flat_six, :flat_six, :flat_seven, :flat_seven],
]

fn pick<T: Copy>(edit rng: Rng, choices: [T]) -> T {
  rng.choice(choices) else panic("every list of choices has something in it")
}

pub fn chorus(edit rng: Rng) -> List<Cue> {
  claim result.size > arrival
  claim every i in [0, arrival, result.size - 1] { result[i].numeral == :one }

  away = pick(edit rng, followers(:one))
  rest = pick(edit rng, followers(away))
  approach = pick(edit rng, followers(rest))
  dominant = pick(edit rng, followers(approach))
  changes: List<Numeral> = [
    :one,
    :one,
    away,
    rest,
    approach,
    approach,
    dominant,
    :one,
    :four_over_one,
    :one,
  ]
  rhythm = pick(edit rng, rhythms)
  tune = pick(edit rng, tunes)

  List.filled_by(changes.size, i => {
    (word, vowel) = chorus_words[i]
    Cue {
      word,
      vowel,
      numeral: changes[i],
      ticks: rhythm[i],
      rise: tune[i],
      has_lead: i >= arrival,
    }
  })
}

pub fn turn(edit rng: Rng) -> List<Cue> {
  changes = pick(edit rng, turns)
  [
    Cue { word: "Take ", vowel: :eh, numeral: changes[0], ticks: 3, rise: -3 },
    Cue { word: "me ", vowel: :ee, numeral: changes[1], ticks: 2, rise: -2 },
    Cue { word: "high", vowel: :ah, numeral: changes[2], ticks: 4, rise: -1 },
    Cue { word: "er", vowel: :oh, numeral: changes[3], ticks: 3, rise: 1 },
  ]
}

pub const welcome: List<Cue> = [
  Cue { word: "this ", vowel: :ee, numeral: :one, ticks: 3, has_lead: true },
  Cue { word: "is ", vowel: :eh, numeral: :four_over_one, ticks: 3, rise: 1, has_lead: true },
  Cue { word: "home", vowel: :oh, numeral: :one, ticks: 12, has_lead: true },
]

// An amen goes from IV to I. But the first key's note is IV's third after a climb of three, and its
// root after seven, so those go from ♭VI, which also has the note that the lead is holding.
pub fn before_closing(climb: Int) -> Cue {
  numeral: Numeral = if climb is 3 | 7 { :flat_six } else { :four }
  Cue { word: "A", vowel: :ah, numeral, ticks: 9, rise: 2, has_lead: true }
}
