test "a concert has five songs, each with one more lift" {
  expect Concert(12).journeys.map(it => Int(it.lifts.size)) == [1, 2, 3, 4, 5]
}

test "the number decides the music" {
  expect Concert(12).song() == Concert(12).song()
  expect Concert(12).journeys != Concert(13).journeys
}

test "a song can't be left without an answer, and keeps its first one" {
  var concert = Concert(12)
  concert.advance()
  expect concert.position == 0 and concert.outcome() is none
  concert.answer(6000)
  concert.answer(6100)
  expect concert.outcome()?.answer == 6000
}

test "each answer stays with its own song, and the concert stops at the last" {
  var concert = Concert(12)
  for i in 0..7 {
    concert.answer(6000 + i)
    concert.advance()
  }

  expect concert.position == 4 and concert.is_on_last_song()
  expect concert.outcomes().map(it => "{it.journey.lifts.size}: {it.answer}")
    == ["1: 6000", "2: 6001", "3: 6002", "4: 6003", "5: 6004"]
}
