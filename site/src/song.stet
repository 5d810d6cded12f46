// The arranger, which takes a chart through a journey's keys and gives every voice its notes.
import random { Rng }
import ./chart { Cue, Vowel }
import ./chord
import ./journey { Journey }
import ./pitch { Pitch, semitone }
import ./voicing { Voicing }

// `lead` is what the single voice sings over the choir, if it's singing.
pub data Syllable {
  word: Text,
  vowel: Vowel,
  ticks: Int,
  chord_name: Text,
  voicing: Voicing,
  lead: Pitch?,
}

pub type Section = call | chorus | turn | amen | replay

// `step` is where the choir stands. A turn is sung from the step that it's leaving.
pub data Phrase { section: Section, step: Int, syllables: List<Syllable> }

spec fn Syllable.sounds(self, class: Int) -> Bool {
  @voicing.bass % 12 == class
    or @voicing.tenor % 12 == class
    or @voicing.alto % 12 == class
    or @voicing.soprano % 12 == class
    or (@lead is some(lead) and lead % 1200 == class * 100)
}

spec fn closes(phrase: Phrase, journey: Journey) -> Bool {
  last = phrase.syllables.last() else return false
  final_key = (journey.opening + journey.lifts.sum(lift => Int(lift))) % 12
  last.voicing.bass % 12 == final_key and not last.sounds(journey.opening)
}

pub type Song { pub readonly journey: Journey, pub readonly phrases: List<Phrase> }
  // The last chord stands on the opening key plus the lifts, and nobody in it sings the answer.
  claim @phrases.last() is some(phrase) and closes(phrase, @journey)

pub fn arrange(journey: Journey, edit rng: Rng) -> Song {
  claim result.journey == journey

  chorus = chart.chorus(edit rng)
  var phrases: List<Phrase> = [call(journey)]
  for step in 0..=journey.lifts.size {
    if step > 0 {
      turn = sing(chart.turn(edit rng), journey, step, last_voicing(phrases))
      phrases.push(Phrase { section: :turn, step: step - 1, syllables: turn })
    }

    syllables = sing(chorus, journey, step, last_voicing(phrases))
    phrases.push(Phrase { section: :chorus, step, syllables })
  }

  phrases.push(amen(journey, last_voicing(phrases)))
  Song { journey, phrases }
}

// Everyone holds the home note by itself, and then its chord opens around it.
fn call(journey: Journey) -> Phrase {
  unison = Syllable {
    word: "Home… ",
    vowel: :oh,
    ticks: 18,
    chord_name: "unison",
    voicing: voicing.choose(chord.unison(journey.opening), resting_note(journey, 0), none),
    lead: lead_on(journey, 0),
  }

  syllables = [unison] + sing(chart.welcome, journey, 0, unison.voicing)
  Phrase { section: :call, step: 0, syllables }
}

fn amen(journey: Journey, before: Voicing?) -> Phrase {
  claim closes(result, journey)

  step = journey.lifts.size
  approach = voice(chart.before_closing, journey, step, before)
  closing_chord = chord.closing(journey.final_key(), journey.opening)
  closing = Syllable {
    word: "men",
    vowel: :eh,
    ticks: 18,
    chord_name: "I",
    voicing: voicing.choose(closing_chord, resting_note(journey, step), approach.voicing),
    lead: lead_on(journey, step),
  }

  Phrase { section: :amen, step, syllables: [approach, closing] }
}

fn sing(cues: [Cue], journey: Journey, step: Int, before: Voicing?) -> List<Syllable> {
  var syllables = List<Syllable>(), previous = before
  for cue in cues {
    syllable = voice(cue, journey, step, previous)
    previous = syllable.voicing
    syllables.push(syllable)
  }

  syllables
}

fn voice(cue: Cue, journey: Journey, step: Int, before: Voicing?) -> Syllable {
  melody = resting_note(journey, step) + cue.rise
  Syllable {
    word: cue.word,
    vowel: cue.vowel,
    ticks: cue.ticks,
    chord_name: cue.numeral.label,
    voicing: voicing.choose(cue.numeral.in_key(journey.key(step)), melody, before),
    lead: if cue.has_lead { lead_on(journey, step) } else { none },
  }
}

fn lead_on(journey: Journey, step: Int) -> Pitch { journey.tonic(step) * semitone }

// The tune starts low in the sopranos' range, so that it has room to rise with every lift.
const lowest_resting_note = 66

fn resting_note(journey: Journey, step: Int) -> Int {
  home_chord = chord.Numeral.one.in_key(journey.opening)
  notes = home_chord.tones.map(tone => pitch.first_from(lowest_resting_note, tone))
  (notes.min() else panic("the one chord has three tones")) + journey.height(step)
}

fn last_voicing(phrases: [Phrase]) -> Voicing? { phrases.last()?.syllables.last()?.voicing }
