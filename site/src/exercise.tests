import random

test "every climb is as likely as any other, and no two songs running have the same home" {
  (lifts, lowest, highest) = each((1, 1, 3), (2, 2, 6), (3, 3, 9), (4, 4, 11), (5, 5, 11))
  var rng = random.new(lifts), recent = RecentHomes {}
  var climbs = List<Int>(), homes = Set<Int>()
  for _ in 0..10_000 {
    drawn = Exercise.draw(edit rng, Level { lifts, guide: :off }, recent).journey
    expect drawn.lifts.size == lifts and drawn.opening != recent.heard
    recent = RecentHomes { heard: drawn.opening, begun: drawn.opening }
    climbs.push(drawn.climb())
    homes.add(drawn.opening)
  }

  expect climbs.min() == lowest and climbs.max() == highest and homes.size == 12
  for climb in lowest..=highest {
    expect (climbs.count(it => it == climb) - 10_000 / (highest - lowest + 1)).abs() < 200
  }
}

test "a practice song keeps its first answer" {
  var rng = random.new(1)
  var drawn = Exercise.draw(edit rng, Level { lifts: 2, guide: :part }, RecentHomes {})
  expect drawn.outcome() is none
  expect drawn.answer(6000) and not drawn.answer(6100)
  expect drawn.outcome()?.answer == 6000
}
