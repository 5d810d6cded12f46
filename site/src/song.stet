// The arranger, which takes a chart through a journey's keys and gives every voice its notes.
import random { Rng }
import ./chart { Cue, Vowel }
import ./chord { Numeral }
import ./journey { Journey }
import ./pitch { Pitch, PitchClass, semitone }
import ./verdict
import ./voicing { Part, Voicing }

// `lead` is what the single voice sings over the choir, if it's singing. `muted` is a note that
// mustn't be heard from here on, even as another note's overtone.
pub data Syllable {
  word: Text,
  vowel: Vowel,
  ticks: Int,
  chord_name: Text,
  voicing: Voicing,
  lead: Pitch?,
  muted: PitchClass? = none,
}

pub type Section = call | chorus | turn | amen | replay

// `step` is where the choir stands. A turn is sung from the step that it's leaving. `guide` is
// what the guide hums through all of the phrase, if it's humming.
pub data Phrase { section: Section, step: Int, syllables: List<Syllable>, guide: Pitch? = none }

spec fn Syllable.sounds(self, class: Int) -> Bool {
  @voicing.bass % 12 == class
    or @voicing.tenor % 12 == class
    or @voicing.alto % 12 == class
    or @voicing.soprano % 12 == class
    or (@lead is some(lead) and lead % 1200 == class * 100)
}

// The last chord stands on the opening key plus the lifts, and nobody in it sings the answer.
spec fn closes(phrase: Phrase, journey: Journey) -> Bool {
  last = phrase.syllables.last() else return false
  final_key = (journey.opening + journey.lifts.sum(lift => Int(lift))) % 12
  last.voicing.bass % 12 == final_key
    and last.lead == 100 * journey.final_tonic()
    and not last.sounds(journey.opening)
    and last.muted == journey.opening
}

// Nobody sings the answer anywhere in the phrase, and its overtones are muted throughout.
spec fn hides_home(phrase: Phrase, journey: Journey) -> Bool {
  phrase.syllables.all(sung => not sung.sounds(journey.opening) and sung.muted == journey.opening)
}

// Whichever voice the listener follows, its first note would be a perfect answer.
pub spec fn opens(phrase: Phrase, journey: Journey) -> Bool {
  first = phrase.syllables.first() else return false
  lead = first.lead else return false
  lead == 100 * journey.home()
    and first.muted is none
    and verdict.judge(journey, lead).miss == 0
    and every part: Part { (100 * first.voicing.note(part) - lead) % 1200 == 0 }
}

// The choir sings the chord that's named, in a step's key, and the lead only sings that key's note.
spec fn Syllable.is_in_key(self, journey: Journey, step: Int) -> Bool {
  is_as_named = any numeral: Numeral {
    numeral.label == @chord_name and @voicing.is_numeral(numeral, journey.key(step))
  }

  is_as_named and @muted is none and (@lead is none or @lead == 100 * journey.tonic(step))
}

// A chorus is in its step's key throughout, and starts, arrives and ends on that key's own chord.
spec fn is_chorus(phrase: Phrase, journey: Journey, step: Int) -> Bool {
  sung = phrase.syllables
  phrase.section == :chorus
    and phrase.step == step
    and sung.size > chart.arrival
    and sung.all(syllable => syllable.is_in_key(journey, step))
    and [0, chart.arrival, sung.size - 1].all(i => sung[i].voicing.rests_in(journey.key(step)))
}

spec fn turns_into(phrase: Phrase, journey: Journey, step: Int) -> Bool {
  phrase.section == :turn
    and phrase.step == step - 1
    and phrase.syllables.all(syllable => syllable.is_in_key(journey, step))
}

// Between its unison and its first chorus, a song stays in its first key.
spec fn stays_home(phrase: Phrase, journey: Journey) -> Bool {
  phrase.section == :call
    and phrase.step == 0
    and every i in 1..phrase.syllables.size { phrase.syllables[i].is_in_key(journey, 0) }
}

// The amen begins on a chord of the last key, other than that key's own, under the lead's last
// note.
spec fn stays_on_top(phrase: Phrase, journey: Journey) -> Bool {
  [approach, _] = phrase.syllables else return false
  phrase.step == journey.lifts.size
    and approach.lead == 100 * journey.final_tonic()
    and any numeral: Numeral {
      numeral.bass != 0 and approach.voicing.is_numeral(numeral, journey.final_key())
    }
}

// All that the page takes from an amen's syllables is the same after every climb.
spec fn hides_climb(phrase: Phrase) -> Bool {
  [first, last] = phrase.syllables else return false
  phrase.section == :amen
    and (first.word == "A" and first.vowel == :ah and first.ticks == 9 and first.chord_name == "?")
    and (last.word == "men" and last.vowel == :eh and last.ticks == 18 and last.chord_name == "I")
}

// A song is a call, a chorus on each step with a turn between them, and an amen.
pub type Song { pub readonly journey: Journey, pub readonly phrases: List<Phrase> }
  claim @phrases.size == 2 * @journey.lifts.size + 3
  claim opens(@phrases[0], @journey) and stays_home(@phrases[0], @journey)
  claim every step in 0..=@journey.lifts.size { is_chorus(@phrases[2 * step + 1], @journey, step) }
  claim every step in 1..=@journey.lifts.size { turns_into(@phrases[2 * step], @journey, step) }
  claim @phrases.last() is some(phrase) and closes(phrase, @journey)
  claim stays_on_top(@phrases[@phrases.size - 1], @journey)
  claim hides_home(@phrases[@phrases.size - 1], @journey)
  claim hides_climb(@phrases[@phrases.size - 1])

pub fn arrange(journey: Journey, edit rng: Rng) -> Song {
  claim result.journey == journey
  claim never panics
  claim terminates

  chorus = chart.chorus(edit rng)
  var phrases: List<Phrase> = [call(journey)]
  for step in 0..=journey.lifts.size {
    invariant phrases.size == max(1, 2 * step) and opens(phrases[0], journey)
    invariant stays_home(phrases[0], journey)
    invariant every done in 0..step { is_chorus(phrases[2 * done + 1], journey, done) }
    invariant every done in 1..step { turns_into(phrases[2 * done], journey, done) }

    if step > 0 {
      turn = sing(chart.turn(edit rng), journey, step, last_voicing(phrases))
      phrases.push(Phrase { section: :turn, step: step - 1, syllables: turn })
    }

    syllables = sing(chorus, journey, step, last_voicing(phrases))
    phrases.push(Phrase { section: :chorus, step, syllables })
    prove is_chorus(phrases[2 * step + 1], journey, step)
  }

  phrases.push(amen(journey, last_voicing(phrases)))
  Song { journey, phrases }
}

pub fn Song.chorus(self, step: Int) -> Phrase {
  require 0 <= step <= @journey.lifts.size
  claim is_chorus(result, @journey, step)

  @phrases[2 * step + 1]
}

// Everyone holds the home note by itself, and then its chord opens around it.
fn call(journey: Journey) -> Phrase {
  claim opens(result, journey) and stays_home(result, journey)

  unison = Syllable {
    word: "Home… ",
    vowel: :oh,
    ticks: 18,
    chord_name: "unison",
    voicing: voicing.choose(chord.unison(journey.opening), resting_note(journey, 0), none),
    lead: lead_on(journey, 0),
  }

  syllables = [unison] + sing(chart.welcome, journey, 0, unison.voicing)
  Phrase { section: :call, step: 0, syllables }
}

// Both chords depend on the climb, so their true names would give it away.
fn amen(journey: Journey, before: Voicing?) -> Phrase {
  claim closes(result, journey) and stays_on_top(result, journey)
  claim hides_home(result, journey) and hides_climb(result)

  step = journey.lifts.size
  voiced = voice(chart.before_closing(journey.climb()), journey, step, before)
  approach = Syllable { ..voiced, chord_name: "?", muted: journey.opening }
  closing_chord = chord.closing(journey.final_key(), journey.opening)
  closing = Syllable {
    word: "men",
    vowel: :eh,
    ticks: 18,
    chord_name: "I",
    voicing: voicing.choose(closing_chord, resting_note(journey, step), approach.voicing),
    lead: lead_on(journey, step),
    muted: journey.opening,
  }

  Phrase { section: :amen, step, syllables: [approach, closing] }
}

spec fn Syllable.follows(self, cue: Cue, journey: Journey, step: Int) -> Bool {
  @is_in_key(journey, step) and @voicing.is_numeral(cue.numeral, journey.key(step))
}

fn sing(cues: [Cue], journey: Journey, step: Int, before: Voicing?) -> List<Syllable> {
  claim result.size == cues.size
  claim every i, cue in cues { result[i].follows(cue, journey, step) }

  var syllables = List<Syllable>(), previous = before
  for cue in cues {
    syllable = voice(cue, journey, step, previous)
    previous = syllable.voicing
    syllables.push(syllable)
  }

  syllables
}

fn voice(cue: Cue, journey: Journey, step: Int, before: Voicing?) -> Syllable {
  claim result.follows(cue, journey, step)

  melody = resting_note(journey, step) + cue.rise
  chosen = voicing.choose(cue.numeral.in_key(journey.key(step)), melody, before)
  proof voicing.spells_its_numeral(chosen, cue.numeral, journey.key(step))
  Syllable {
    word: cue.word,
    vowel: cue.vowel,
    ticks: cue.ticks,
    chord_name: cue.numeral.label,
    voicing: chosen,
    lead: if cue.has_lead { lead_on(journey, step) } else { none },
  }
}

fn lead_on(journey: Journey, step: Int) -> Pitch { journey.tonic(step) * semitone }

// The tune starts on the home chord's first note from here up, or lower if the climb needs the
// room.
const usual_start = 66

// The sopranos sing the chord's nearest note to the tune, which may be above it.
const headroom = 2

fn resting_note(journey: Journey, step: Int) -> Int {
  require 0 <= step <= journey.lifts.size
  claim result >= Part.soprano.lowest

  // The sopranos can reach the top of the tune, however far the song has climbed.
  claim every rise: chart.Rise { result + rise + headroom <= Part.soprano.highest }

  home_chord = Numeral.one.in_key(journey.opening)
  highest_start = Part.soprano.highest - headroom - chart.highest_rise - journey.climb()
  usual = home_chord.tones.map(tone => pitch.first_from(usual_start, tone)).min()
    else panic("the one chord has three tones")
  roomy = home_chord.tones.map(tone => pitch.first_from(highest_start - 11, tone)).max()
    else panic("the one chord has three tones")
  min(usual, roomy) + journey.height(step)
}

fn last_voicing(phrases: [Phrase]) -> Voicing? { phrases.last()?.syllables.last()?.voicing }
