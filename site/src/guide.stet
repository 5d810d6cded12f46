// An extra voice that hums home while the choir climbs away from it.
import json { Json }
import ./pitch { semitone }
import ./song { Phrase, Song }

pub table Guide | label: Str {
  full          | "Full"
  part          | "Part"
  off           | "Off"
}

pub Guide is Json

// The guide begins with the first chorus, which is a song's phrase 1. Full stops at the amen, which
// is its last phrase, and Part at the last chorus, which is the one before.
pub spec fn Guide.hums_in(self, song: Song, index: Int) -> Bool {
  match self {
    :full => 1 <= index < song.phrases.size - 1
    :part => 1 <= index < song.phrases.size - 2
    :off => false
  }
}

// The song's phrases, with the guide in those that it hums through.
pub fn Guide.join(self, song: Song) -> List<Phrase> {
  claim result.size == song.phrases.size
  claim every i, phrase in result {
    identical(phrase, Phrase { ..song.phrases[i], guide: phrase.guide })
  }

  claim every i, phrase in result { (phrase.guide is not none) == @hums_in(song, i) }

  // It only ever has the lead's first note, and never in the amen.
  claim every phrase in result {
    phrase.guide is none
      or (phrase.guide == song.phrases[0].syllables[0].lead and phrase.section != :amen)
  }

  prove every i in 1..song.phrases.size - 1 {
    song.phrases[i].section is :chorus | :turn and song.phrases[i].step == (i - 1) / 2
  }

  song.phrases.map(phrase => {
    is_heard = @accompanies(phrase, song.journey.lifts.size)
    Phrase { ..phrase, guide: if is_heard { song.journey.home() * semitone } else { none } }
  })
}

fn Guide.accompanies(self, phrase: Phrase, last_step: Int) -> Bool {
  phrase.section is :chorus | :turn
    and (self == :full or (self == :part and phrase.step < last_step))
}
