import codec
import sha256
import ./chart
import ./helpers { song_of }
import ./song { Phrase, Syllable }
import ./voicing { Part }

test "a concert has five songs, each with one more lift" {
  expect Concert(12).journeys.map(it => Int(it.lifts.size)) == [1, 2, 3, 4, 5]
}

test "the number decides the music" {
  expect Concert(12).song() == Concert(12).song()
  expect Concert(12).journeys != Concert(13).journeys
}

test "a song can't be left without an answer, and keeps its first one" {
  var concert = Concert(12)
  concert.advance()
  expect concert.position == 0 and concert.outcome() is none
  concert.answer(6000)
  concert.answer(6100)
  expect concert.outcome()?.answer == 6000
}

test "each answer stays with its own song, and the concert stops at the last" {
  var concert = Concert(12)
  for i in 0..7 {
    concert.answer(6000 + i)
    concert.advance()
  }

  expect concert.position == 4 and concert.is_on_last_song()
  expect concert.outcomes().map(it => "{it.journey.lifts.size}: {it.answer}")
    == ["1: 6000", "2: 6001", "3: 6002", "4: 6003", "5: 6004"]
}

// A link holds only a concert's number, so the music below is what people have already shared. If
// one of these tests fails, their links now play something else: mend the code, and not the test.

fn keys_of(journey: Journey) -> Text {
  pitch.name(journey.opening) + journey.lifts.map(lift => " + {lift}").join("")
}

fn chords_of(phrase: Phrase) -> Text { phrase.syllables.map(it => it.chord_name).join(" ") }

test "concert 135 keeps its keys" {
  expect Concert(135).journeys.map(keys_of)
    == ["G + 3", "C + 2 + 3", "G + 2 + 1 + 1", "G♭ + 1 + 2 + 1 + 3", "E + 1 + 1 + 2 + 2 + 1"]
}

test "concert 135 keeps its fifth song's chorus and first turn" {
  song = song_of(135, 4)
  expect chords_of(song.chorus(0)) == "I I I7 IV iv6 iv6 V7 I IV/1 I"
  expect chords_of(song.phrases[2]) == "♭VI ♭VI ♭VII ♭VII"
}

fn fingerprint(lines: [Text]) -> Text { codec.hex(sha256.sha256(lines.join("\n"))[..8]) }

test "every concert keeps its opening keys and lifts" {
  set_time_limit(2m)
  keys = List.filled_by(last_number, i => Concert(i + 1).journeys.map(keys_of).join("; "))
  expect fingerprint(keys) == "b7030a674bf50ad7"
}

// The parts are spelled out, so that a new field or a new name for one doesn't change the line.
fn written(syllable: Syllable) -> Text {
  notes = Part.all.map(part => "{syllable.voicing.note(part)}").join(" ")
  lead = syllable.lead.map(it => "{it}") else "rests"
  "{syllable.word} {syllable.chord_name} {(chart.tick * syllable.ticks).ms()} {notes} {lead}"
}

fn music_of(phrases: [Phrase]) -> Text {
  fingerprint(phrases.flat_map(phrase => phrase.syllables).map(written))
}

// This covers a thousand concerts, spread evenly from the first number to the last.
test "each of a concert's five songs keeps its chords, rhythm and tune" {
  set_time_limit(2m)
  (position, until_amen, amen) = each(
    (0, "927db33b5192c9a3", "3beb0d8b8bae205f"),
    (1, "59390c9f88df15ff", "e762ef60efd31f44"),
    (2, "8c554941c3f7174b", "bde2cc3868275e9b"),
    (3, "07e400ac345c6675", "a83c1e315ea3b748"),
    (4, "3620592ccea297f3", "d30bc1fd978be450"),
  )
  songs = List.filled_by(1000, i => song_of(1 + i * (last_number - 1) / 999, position))
  phrases = songs.flat_map(song => song.phrases)
  expect music_of(phrases.filter(phrase => phrase.section != :amen)) == until_amen
  expect music_of(phrases.filter(phrase => phrase.section == :amen)) == amen
}

test "a song doesn't depend on the answers before it" (number: Number, answers: List<Pitch>) {
  expect Concert.resumed(number, answers).song() == song_of(number, min(answers.size, 4))
}
