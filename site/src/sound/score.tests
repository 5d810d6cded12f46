import ../concert { Concert }

test "each syllable starts as the one before it ends" {
  entries = Score.of(Concert(3).song().phrases).entries
  expect entries[..3].map(entry => (entry.from, entry.to))
    == [(0.2, 3.26), (3.26, 3.77), (3.77, 4.28)]
  for i in 1..entries.size { expect entries[i].from == entries[i - 1].to }
  expect entries.last()?.to == 25.19
}

test "every part gets its own note" {
  first = Score.of(Concert(3).song().phrases).entries[1]
  expect first.parts == [4300, 5900, 6200, 6700] and first.lead == 5500
}

test "the claps are on two and four between the call and the amen, and a lift adds the tambourine" {
  score = Score.of(Concert(3).song().phrases)
  expect score.claps.size == 14 and score.claps[..2] == [6.83, 7.85]
  expect score.jingles.size == 24 and score.jingles[..3] == [14.48, 14.82, 14.99]
}
