import ./concert { Concert }

// Its first song goes from G to A.
fn first_song() -> Song { Concert(3).song() }

test "the replay visits each key, and comes home" {
  phrases = journey(first_song())
  expect phrases.map(phrase => phrase.step) == [0, 0, 1, 0]
  expect phrases.map(phrase => phrase.syllables.last()?.lead else 0) == [5500, 5500, 5700, 5500]
  expect phrases[2].syllables.map(syllable => syllable.word).join("") == "hallelujah! "
}

test "an audition puts the listener's note over that step's chord" {
  for step, key in [7, 9] {
    held = audition(first_song(), step, 5620).syllables[0]
    expect held.lead == 5620 and held.voicing.bass % 12 == key
  }
}
