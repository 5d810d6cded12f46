import random
import ./concert
import ./helpers { note_names, song_of }
import ./voicing { Part }

fn song_for(opening: pitch.PitchClass, lifts: List<journey.Lift>) -> Song {
  var rng = random.new(7)
  arrange(Journey.of(opening, lifts) else panic("it's a valid journey"), edit rng)
}

fn names(syllable: Syllable) -> Text {
  note_names(Part.all.map(part => Int(syllable.voicing.note(part))))
}

fn closing_of(song: Song) -> Text { names(song.phrases[song.phrases.size - 1].syllables[1]) }

test "a song is a call, a chorus in each key with a turn between them, and an amen" {
  outline = song_for(0, [1, 2]).phrases.map(phrase => "{phrase.section.name} {phrase.step}")
  expect outline == ["call 0", "chorus 0", "turn 0", "chorus 1", "turn 1", "chorus 2", "amen 2"]
}

test "a song opens with everyone on the home note" {
  first = song_for(3, [2]).phrases[0].syllables[0]
  expect names(first) == "E♭" and first.lead == 6300
}

test "each chorus arrives in its own key, with the lead on that key's note" {
  choruses = song_for(0, [2, 3]).phrases.filter(phrase => phrase.section == :chorus)
  arrivals = choruses.map(phrase => phrase.syllables[chart.arrival])
  expect arrivals.map(names) == ["C E G", "D G♭ A", "C F A"]
  expect arrivals.map(syllable => syllable.lead else 0) == [6000, 6200, 6500]
}

test "the closing chord leaves out C where it would have been the fifth or the third" {
  expect closing_of(song_for(0, [2])) == "D G♭ A"
  expect closing_of(song_for(0, [2, 3])) == "D F A"
  expect closing_of(song_for(0, [3, 3, 2])) == "E♭ A♭ B♭"
}

fn amen_of(number: concert.Number, position: Int) -> List<Syllable> {
  song = song_of(number, position)
  song.phrases[song.phrases.size - 1].syllables
}

test "concert 16's first song, C + 3, has no C in its amen, and ends on E♭" {
  amen = amen_of(16, 0)
  expect amen.all(sung => not names(sung).split(' ').list().has("C"))
  expect names(amen[1]) == "E♭ G B♭" and pitch.name(amen[1].voicing.bass % 12) == "E♭"
}

test "concert 135's fifth song, E + 7, has no E in its amen, and ends on B" {
  amen = amen_of(135, 4)
  expect amen.all(sung => not names(sung).split(' ').list().has("E"))
  expect names(amen[1]) == "E♭ G♭ B" and pitch.name(amen[1].voicing.bass % 12) == "B"
}

test "concert 93's third song, A♭ + 5, mutes A♭ all through its amen, and ends on D♭" {
  amen = amen_of(93, 2)
  expect amen.map(sung => sung.muted) == [some(8), some(8)]
  expect names(amen[1]) == "D♭ F B♭"
}

test "after every climb from every key, the amen is two full chords without the home note" {
  (opening, climb) = (each(0..12), each(1..12))
  lifts = List.filled_by(climb.ceil_div(3), i => journey.Lift(min(3, climb - 3 * i)))
  song = song_for(opening, lifts)
  chords = song.phrases[song.phrases.size - 1].syllables.map(names)
  expect chords.size == 2 and chords[0] != chords[1]
  for sung in chords {
    notes = sung.split(' ').list()
    expect notes.size == 3 and not notes.has(pitch.name(opening))
  }
}

test "the amen begins on IV, unless that has the home note" {
  expect names(amen_of(40, 0)[0]) == "D♭ G♭ B♭"  // This is IV of D♭.
  expect names(amen_of(16, 0)[0]) == "E♭ G♭ B"   // This is ♭VI of E♭.
  expect names(amen_of(34, 4)[0]) == "E♭ G B♭"   // This is ♭VI of G.
}

test "each turn leans into the key above, and the tune rises with it" (seed: u32) {
  var rng = random.new(seed)
  song = arrange(Journey.random(edit rng, 2), edit rng)
  for i, phrase in song.phrases {
    if phrase.section != :turn { continue }
    degree = pitch.class_of(phrase.syllables[3].voicing.bass - song.journey.key(phrase.step + 1))
    expect degree == 7 or degree == 10
    (from, to) = (song.phrases[i - 1], song.phrases[i + 1])
    expect to.syllables.sum(it => Int(it.voicing.soprano))
      > from.syllables.sum(it => Int(it.voicing.soprano))
  }
}

test "the highest climb can be arranged from every key" {
  expect song_for(each(0..12), [3, 3, 3, 1, 1]).phrases.size == 13
}

fn tune_of(song: Song, step: Int) -> List<Int> {
  song.chorus(step).syllables.map(syllable => Int(syllable.voicing.soprano))
}

// This song climbs eleven semitones from A.
test "the tune still rises near the top of a long climb" {
  song = song_of(110, 4)
  expect tune_of(song, 4).sum() > tune_of(song, 3).sum()
  expect Set.of(tune_of(song, 4)).size > 1
}

test "the tune rises with the last half steps of the highest climb" (
  seed: u32,
  opening: PitchClass,
) {
  var rng = random.new(seed)
  song = arrange(Journey.of(opening, [3, 3, 3, 1, 1]) else panic("it's a valid journey"), edit rng)
  for step in 1..=5 {
    expect tune_of(song, step).sum() > tune_of(song, step - 1).sum()
  }
}
