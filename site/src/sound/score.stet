// Phrases laid out in time, as the synthesizer wants them.
import ../chart { Vowel }
import ../pitch { Pitch, semitone }
import ../song { Phrase }
import ../voicing { Part }

// This leaves time to set up the voices before their first note is due.
pub const lead_in = 200ms

// One syllable. Its times are in seconds from the start, and its parts go from bass to soprano.
pub data Entry { from: F64, to: F64, word: Text, vowel: Vowel, parts: List<Pitch>, lead: Pitch? }

pub data Score { entries: List<Entry> = [] }

fn seconds_at(ticks: Int) -> F64 { F64((lead_in + chart.tick * ticks).ms()) / 1000.0 }

pub fn Score.of(phrases: [Phrase]) -> Score {
  var score = Score {}, ticks = 0
  for phrase in phrases {
    for syllable in phrase.syllables {
      score.entries.push(Entry {
        from: seconds_at(ticks),
        to: seconds_at(ticks + syllable.ticks),
        word: syllable.word,
        vowel: syllable.vowel,
        parts: Part.all.map(part => Pitch(syllable.voicing.note(part) * semitone)),
        lead: syllable.lead,
      })

      ticks += syllable.ticks
    }
  }

  score
}
