import random
import ../concert { Concert }
import ../helpers { note_names, song_of }
import ../journey { Lift }

test "each syllable starts as the one before it ends" {
  entries = Score.of(Concert(3).song().phrases).entries
  expect entries[..3].map(entry => (entry.from, entry.to))
    == [(0.2, 3.26), (3.26, 3.77), (3.77, 4.28)]
  for i in 1..entries.size { expect entries[i].from == entries[i - 1].to }
  expect entries.last()?.to == 25.19
}

test "every part gets its own note" {
  first = Score.of(Concert(3).song().phrases).entries[1]
  expect first.parts == [4300, 5900, 6200, 6700] and first.lead == 5500
}

test "the claps are on two and four between the call and the amen, and a lift adds the tambourine" {
  score = Score.of(Concert(3).song().phrases)
  expect score.claps.size == 14 and score.claps[..2] == [6.83, 7.85]
  expect score.jingles.size == 24 and score.jingles[..3] == [14.48, 14.82, 14.99]
}

test "the held chord is the last key's, with a stand-in where that would have home" {
  (number, position, bass, notes) = each(
    (16, 0, "E♭", "E♭ G B♭"),
    (16, 2, "G♭", "D♭ G♭ B♭"),
    (16, 4, "A", "D♭ E A"),
    (4, 2, "F", "D F A"),      // C + 5, where C would be the fifth.
    (1, 4, "A♭", "E♭ A♭ B♭"),  // C + 8, where C would be the third.
  )

  chord = HeldChord.of(song_of(number, position))
  expect note_names(chord.parts.map(sung => sung / semitone)) == notes
  expect pitch.name(chord.parts[0] / semitone % 12) == bass
  expect chord.muted == 0
}

test "after every climb from every key, the held chord is whole, and is the song's last" {
  (opening, climb) = (each(0..12), each(1..=11))
  count = climb.ceil_div(3)
  lifts = List.filled_by(count, i => Lift((climb + i) / count))
  var rng = random.new(climb)
  sung = song.arrange(Journey.of(opening, lifts) else panic("it's a valid journey"), edit rng)
  last = Score.of(sung.phrases).entries.last() else panic("a song has syllables")
  chord = HeldChord.of(sung)
  expect chord == HeldChord { parts: last.parts, vowel: :eh, muted: opening }
  degrees = Set.of(chord.parts.map(part => (part / semitone - opening - climb) % 12))
  expect degrees.keys().sorted() == match climb {
    5 => [0, 4, 9]
    8 => [0, 2, 7]
    else => [0, 4, 7]
  }
}
