import ./journey { Journey }

test "sharp and flat misses don't cancel, and a lost answer doesn't lower the pull" {
  journey = Journey.of(0, [2]) else panic("it's a valid journey")
  tally = Tally.of([5970, 6150, 6600].map(answer => Outcome { journey, answer }))
  expect tally.songs == 3 and tally.found == 1
  expect tally.average_miss() == 260 and tally.average_pull() == 38
}

test "no songs have no averages" {
  expect Tally.of([]).average_miss() is none and Tally.of([]).average_pull() is none
}
