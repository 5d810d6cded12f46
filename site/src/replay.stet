// Pieces of a song to hear again, once it has been answered.
import ./chart { arrival }
import ./pitch { Pitch }
import ./song { Phrase, Song, Syllable }

const hallelujah_syllables = 4
const brief_ticks = 9

// One hallelujah on each step. The home note comes before them and again after, when it's a
// surprise how far away it has come to sound.
pub fn journey(song: Song) -> List<Phrase> {
  unison = Syllable { ..song.phrases[0].syllables[0], ticks: brief_ticks }
  home = Phrase { section: :replay, step: 0, syllables: [unison] }
  climb = choruses(song).map(chorus => {
    syllables = chorus.syllables[arrival + 1 - hallelujah_syllables..arrival + 1]
    Phrase { section: :replay, step: chorus.step, syllables }
  })

  [home] + climb + [home]
}

// The lead holds a note while the choir rests in one step's key, to show if it belongs there.
pub fn audition(song: Song, step: Int, note: Pitch) -> Phrase {
  resting = choruses(song)[step].syllables[arrival]
  held = Syllable { ..resting, word: "Home?", vowel: :oo, ticks: 2 * brief_ticks, lead: note }
  Phrase { section: :replay, step, syllables: [held] }
}

fn choruses(song: Song) -> List<Phrase> { song.phrases.filter(phrase => phrase.section == :chorus) }
