// Phrases laid out in time, as the synthesizer wants them.
import ../chart { Vowel, ticks_per_beat }
import ../pitch { Pitch, semitone }
import ../song { Phrase }
import ../voicing { Part }

// This leaves time to set up the voices before their first note is due.
pub const lead_in = 200ms

// One syllable. Its times are in seconds from the start, and its parts go from bass to soprano.
pub data Entry { from: F64, to: F64, word: Text, vowel: Vowel, parts: List<Pitch>, lead: Pitch? }

pub data Score { entries: List<Entry> = [], claps: List<F64> = [], jingles: List<F64> = [] }

fn seconds_at(ticks: Int) -> F64 { F64((lead_in + chart.tick * ticks).ms()) / 1000.0 }

pub fn Score.of(phrases: [Phrase]) -> Score {
  var score = Score {}, ticks = 0
  for phrase in phrases {
    if phrase.section is :chorus | :turn { score.keep_time(phrase, ticks) }
    for syllable in phrase.syllables {
      score.entries.push(Entry {
        from: seconds_at(ticks),
        to: seconds_at(ticks + syllable.ticks),
        word: syllable.word,
        vowel: syllable.vowel,
        parts: Part.all.map(part => Pitch(syllable.voicing.note(part) * semitone)),
        lead: syllable.lead,
      })

      ticks += syllable.ticks
    }
  }

  score
}

// The claps are on two and four. The tambourine joins at the first lift, and swings each beat.
fn Score.keep_time(edit self, phrase: Phrase, start: Int) {
  beats = phrase.syllables.sum(syllable => syllable.ticks) / ticks_per_beat
  for beat in 0..beats {
    ticks = start + beat * ticks_per_beat
    if beat % 2 == 1 { @claps.push(seconds_at(ticks)) }
    if phrase.step > 0 { @jingles.extend([seconds_at(ticks), seconds_at(ticks + 2)]) }
  }
}
