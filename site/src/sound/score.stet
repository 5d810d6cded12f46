// Phrases laid out in time, as the synthesizer wants them.
import ../chart { Vowel, ticks_per_beat }
import ../journey { Journey }
import ../pitch { Pitch, PitchClass, semitone }
import ../song { Phrase, Song, Syllable }
import ../voicing { Part }

// This leaves time to set up the voices before their first note is due.
pub const lead_in = 200ms

// One syllable. Its times are in seconds from the start, and its parts go from bass to soprano.
pub data Entry {
  from: F64,
  to: F64,
  word: Text,
  vowel: Vowel,
  parts: List<Pitch>,
  lead: Pitch?,
  muted: PitchClass?,
  guide: Pitch?,
}

pub data Score { entries: List<Entry> = [], claps: List<F64> = [], jingles: List<F64> = [] }

// The ranges are E2 to C4, C3 to G4, G3 to D5, and C4 to A5, and no part crosses another.
spec fn Entry.is_singable(self) -> Bool {
  opaque

  [bass, tenor, alto, soprano] = @parts else return false
  4000 <= bass <= 6000
    and 4800 <= tenor <= 6700
    and 5500 <= alto <= 7400
    and 6000 <= soprano <= 8100
    and bass <= tenor <= alto <= soprano
}

spec fn Entry.sings(self, syllable: Syllable) -> Bool {
  opaque

  written = syllable.voicing
  @parts == [100 * written.bass, 100 * written.tenor, 100 * written.alto, 100 * written.soprano]
    and @lead == syllable.lead
    and @muted == syllable.muted
    and @word == syllable.word
    and @vowel == syllable.vowel
}

spec fn are_sung(entries: [Entry], written: [Syllable]) -> Bool {
  entries.size == written.size
    and every i, entry in entries { entry.sings(written[i]) and entry.is_singable() }
}

spec fn syllables_of(phrases: [Phrase]) -> [Syllable] {
  phrases.flat_map(phrase => phrase.syllables)
}

// Each voice has the notes that were written for it, in order, with none added or left out.
pub spec fn Score.sings(self, phrases: [Phrase]) -> Bool {
  are_sung(@entries, syllables_of(phrases))
}

spec fn Entry.leaves_out(self, class: PitchClass) -> Bool {
  @parts.all(sung => sung % 1200 != 100 * class)
    and (@lead is some(lead) and lead % 1200 != 100 * class)
    and @muted == class
}

// Everyone starts on the answer. The last two chords leave it out, and end on the final key.
pub spec fn Score.asks_for(self, journey: Journey) -> Bool {
  if @entries.size < 2 { return false }
  (first, last) = (@entries[0], @entries[@entries.size - 1])
  first.lead == 100 * journey.home()
    and first.parts.all(sung => sung % 1200 == 100 * journey.opening)
    and last.lead == 100 * journey.final_tonic()
    and last.parts[0] % 1200 == 100 * journey.final_key()
    and @entries[@entries.size - 2].leaves_out(journey.opening)
    and last.leaves_out(journey.opening)
}

pub proof fn a_song_asks_for_its_home_note(score: Score, song: Song) {
  about score.sings(song.phrases)
  claim if score.sings(song.phrases) { score.asks_for(song.journey) }

  ends_are_kept(song.phrases)
}

spec fn guides_of(phrases: [Phrase]) -> [Pitch?] {
  phrases.flat_map(phrase => phrase.syllables.map(_ => phrase.guide))
}

// Each syllable has the guide of its phrase.
pub spec fn Score.hums(self, phrases: [Phrase]) -> Bool {
  @entries.map(entry => entry.guide) == guides_of(phrases)
}

// The guide has no note but home, and is silent in the last two chords.
pub spec fn Score.only_guides_home(self, journey: Journey) -> Bool {
  every i, entry in @entries {
    entry.guide is none or (entry.guide == 100 * journey.home() and i < @entries.size - 2)
  }
}

// The same syllables are sung, and the guide only adds home, before the amen.
pub spec fn is_guided(phrases: [Phrase], song: Song) -> Bool {
  phrases.size == song.phrases.size
    and phrases[phrases.size - 1].guide is none
    and every i, phrase in phrases {
      phrase.syllables == song.phrases[i].syllables
        and (phrase.guide is none or phrase.guide == 100 * song.journey.home())
    }
}

pub proof fn a_guide_only_adds_home(score: Score, phrases: [Phrase], song: Song) {
  about score.hums(phrases), is_guided(phrases, song)
  claim if score.sings(phrases) and score.hums(phrases) and is_guided(phrases, song) {
    score.sings(song.phrases) and score.only_guides_home(song.journey)
  }

  if not is_guided(phrases, song) { return }
  last = phrases.size - 1
  same_syllables(phrases, song.phrases)
  guides_are_kept(phrases[..last], 100 * song.journey.home())
}

proof fn same_syllables(phrases: [Phrase], others: [Phrase]) {
  require phrases.size == others.size
  require every i, phrase in phrases { phrase.syllables == others[i].syllables }
  claim syllables_of(phrases) == syllables_of(others)

  if phrases.size > 0 { same_syllables(phrases[1..], others[1..]) }
}

proof fn guides_are_kept(phrases: [Phrase], home: Int) {
  require phrases.all(phrase => phrase.guide is none or phrase.guide == home)
  claim guides_of(phrases).all(guide => guide is none or guide == home)

  if phrases.size > 0 { guides_are_kept(phrases[1..], home) }
}

proof fn ends_are_kept(phrases: [Phrase]) {
  require phrases.size > 0
  claim syllables_of(phrases) == phrases[0].syllables + syllables_of(phrases[1..])
  claim syllables_of(phrases)
    == syllables_of(phrases[..phrases.size - 1]) + phrases[phrases.size - 1].syllables
}

fn seconds_at(ticks: Int) -> F64 { F64((lead_in + chart.tick * ticks).ms()) / 1000.0 }

fn Entry.of(syllable: Syllable, guide: Pitch?, start: Int) -> Entry {
  claim result.sings(syllable) and result.is_singable()

  Entry {
    from: seconds_at(start),
    to: seconds_at(start + syllable.ticks),
    word: syllable.word,
    vowel: syllable.vowel,
    parts: Part.all.map(part => Pitch(syllable.voicing.note(part) * semitone)),
    lead: syllable.lead,
    muted: syllable.muted,
    guide,
  }
}

pub fn Score.of(phrases: [Phrase]) -> Score {
  claim result.sings(phrases) and result.hums(phrases)

  var score = Score {}, ticks = 0
  for done, phrase in phrases {
    if phrase.section is :chorus | :turn { score.keep_time(phrase, ticks) }
    for at, syllable in phrase.syllables {
      invariant are_sung(score.entries, syllables_of(phrases[..done]) + phrase.syllables[..at])
      invariant score.entries.map(entry => entry.guide)
        == guides_of(phrases[..done]) + phrase.syllables[..at].map(_ => phrase.guide)

      score.entries.push(Entry.of(syllable, phrase.guide, ticks))
      ticks += syllable.ticks
    }
  }

  score
}

pub data Hum { pitch: Pitch, from: F64, to: F64 }

// The guide holds its note in one breath, through all of the syllables that have it.
pub fn Score.hum(self) -> Hum? {
  claim (result is none) == @entries.all(entry => entry.guide is none)
  claim if result is some(hum) { @entries.any(entry => entry.guide == hum.pitch) }

  guided = @entries.filter(entry => entry.guide is not none)
  (first, last) = (try guided.first(), try guided.last())
  Hum { pitch: try first.guide, from: first.from, to: last.to }
}

// What the choir holds under the sliding voice. Its parts go from bass to soprano.
pub data HeldChord { parts: List<Pitch>, vowel: Vowel, muted: PitchClass? }

// It stands on the final key, nobody in it has the answer, and the answer's overtones are muted.
pub spec fn HeldChord.hides_home(self, journey: Journey) -> Bool {
  @parts.size == 4
    and @parts[0] % 1200 == 100 * journey.final_key()
    and @parts.all(sung => sung % 1200 != 100 * journey.opening)
    and @muted == journey.opening
}

// It's the chord that the song ended on, since the last key's plain chord can have the answer in
// it.
pub fn HeldChord.of(song: Song) -> HeldChord {
  spec amen = song.phrases[song.phrases.size - 1].syllables
  claim every part: Part {
    result.parts[Int(part)] == 100 * amen[amen.size - 1].voicing.note(part)
  }

  claim result.hides_home(song.journey)

  closing = song.phrases.last()?.syllables.last() else panic("a song ends with its amen")
  entry = Entry.of(closing, none, 0)
  HeldChord { parts: entry.parts, vowel: entry.vowel, muted: entry.muted }
}

// The claps are on two and four. The tambourine joins at the first lift, and swings each beat.
fn Score.keep_time(edit self, phrase: Phrase, start: Int) {
  claim identical(@entries, old @entries)

  beats = phrase.syllables.sum(syllable => syllable.ticks) / ticks_per_beat
  for beat in 0..beats {
    ticks = start + beat * ticks_per_beat
    if beat % 2 == 1 { @claps.push(seconds_at(ticks)) }
    if phrase.step > 0 { @jingles.extend([seconds_at(ticks), seconds_at(ticks + 2)]) }
  }
}
