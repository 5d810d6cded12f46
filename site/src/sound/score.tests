import ../concert { Concert }

test "each syllable starts as the one before it ends" {
  entries = Score.of(Concert(3).song().phrases).entries
  expect entries[..3].map(entry => (entry.from, entry.to))
    == [(0.2, 3.26), (3.26, 3.77), (3.77, 4.28)]
  for i in 1..entries.size { expect entries[i].from == entries[i - 1].to }
  expect entries.last()?.to == 25.19
}

test "every part gets its own note" {
  first = Score.of(Concert(3).song().phrases).entries[1]
  expect first.parts == [4300, 5900, 6200, 6700] and first.lead == 5500
}
