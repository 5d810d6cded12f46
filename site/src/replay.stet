// Pieces of a song to hear again, once it has been answered.
import ./chart { arrival }
import ./journey { Journey }
import ./pitch { Pitch }
import ./song { Phrase, Song, Syllable, opens }

const hallelujah_syllables = 4
const brief_ticks = 9

// The choir stands on a step, and comes to rest in that step's key.
spec fn visits(phrase: Phrase, keys: Journey, step: Int) -> Bool {
  last = phrase.syllables.last() else return false
  phrase.step == step and last.voicing.rests_in(keys.key(step))
}

// One hallelujah on each step. The home note comes before them and again after, when it's a
// surprise how far away it has come to sound.
pub fn journey(song: Song) -> List<Phrase> {
  claim result.size == song.journey.lifts.size + 3
  claim every end in [result[0], result[result.size - 1]] {
    end.step == 0 and opens(end, song.journey)
  }

  claim every step in 0..=song.journey.lifts.size { visits(result[step + 1], song.journey, step) }

  unison = Syllable { ..song.phrases[0].syllables[0], ticks: brief_ticks }
  home = Phrase { section: :replay, step: 0, syllables: [unison] }
  climb = List.filled_by(song.journey.lifts.size + 1, step => hallelujah(song, step))
  [home] + climb + [home]
}

fn hallelujah(song: Song, step: Int) -> Phrase {
  require 0 <= step <= song.journey.lifts.size
  claim visits(result, song.journey, step)

  syllables = song.chorus(step).syllables[arrival + 1 - hallelujah_syllables..arrival + 1]
  Phrase { section: :replay, step, syllables }
}

// The lead holds a note while the choir rests in one step's key, to show if it belongs there.
pub fn audition(song: Song, step: Int, note: Pitch) -> Phrase {
  require 0 <= step <= song.journey.lifts.size
  claim visits(result, song.journey, step) and result.syllables.all(held => held.lead == note)

  resting = song.chorus(step).syllables[arrival]
  held = Syllable { ..resting, word: "Home?", vowel: :oo, ticks: 2 * brief_ticks, lead: note }
  Phrase { section: :replay, step, syllables: [held] }
}
