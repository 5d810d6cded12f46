import ./tally { Tally }

fn shown(standing: Standing) -> Text {
  "{standing.level.lifts} {standing.level.guide.label}, streak {standing.streak}, best {standing.best else 0}"
}

// A find is "+" and a miss is "-".
fn after(edit standing: Standing, answers: Str) -> Text {
  for answer in answers.chars { standing.count(copy standing.level, answer == '+') }
  shown(standing)
}

fn first_level(found_of_songs: [(Size, Size)]) -> Text {
  var history = History {}
  for i, (found, songs) in found_of_songs { history.by_lifts[i + 1] = Tally { found, songs } }
  shown(Standing.first(history))
}

test "finds take the guide away and then add a lift, and misses undo that" {
  var standing = Standing.first(History {})
  expect after(edit standing, "") == "1 Full, streak 0, best 0"
  expect after(edit standing, "++") == "1 Part, streak 0, best 0"
  expect after(edit standing, "++") == "1 Off, streak 0, best 0"
  expect after(edit standing, "++") == "2 Part, streak 0, best 1"
  expect after(edit standing, "+-") == "2 Full, streak 0, best 1"
  expect after(edit standing, "-") == "1 Full, streak 0, best 1"
  expect after(edit standing, "-") == "1 Full, streak 0, best 1"
  expect after(edit standing, "+-+") == "1 Full, streak 1, best 1"
}

test "the top level stays, and a streak at a lower one leaves the best alone" {
  var standing = Standing.first(History {})
  standing.choose(Level { lifts: 5, guide: :off })
  expect after(edit standing, "++") == "5 Off, streak 0, best 5"
  expect after(edit standing, "-+") == "5 Part, streak 1, best 5"
  standing.choose(Level { lifts: 3, guide: :off })
  expect after(edit standing, "+") == "3 Off, streak 1, best 5"
  expect after(edit standing, "+") == "4 Part, streak 0, best 5"
}

test "an easy song's find doesn't finish a streak that was begun at another level" {
  var standing = Standing { level: Level { lifts: 5, guide: :off }, streak: 1 }
  standing.count(Level { lifts: 1, guide: :full }, true)
  expect shown(standing) == "1 Full, streak 1, best 0"
}

test "practice starts at the fewest lifts with no songs, or under half found" {
  expect first_level([(3, 4), (2, 4), (1, 4)]) == "3 Full, streak 0, best 0"
  expect first_level([(1, 1)]) == "2 Full, streak 0, best 0"
  expect first_level(List.filled(5, (Size(1), Size(2)))) == "5 Full, streak 0, best 0"
  expect first_level([(0, 0), (1, 1)]) == "1 Full, streak 0, best 0"
  expect first_level([(499, 1000)]) == "1 Full, streak 0, best 0"
}
