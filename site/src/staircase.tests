import ./journey { Journey }

test "veiled steps share the width, and rise evenly" {
  expect veiled(1).map(it => (it.left, it.level)) == [(0.0, 20.0), (50.0, 34.0)]
  expect veiled(4).map(it => it.middle()) == [10.0, 30.0, 50.0, 70.0, 90.0]
  expect veiled(4).map(it => it.level) == [20.0, 29.5, 39.0, 48.5, 58.0]
}

// The song climbs from B, through C, to E♭.
fn answered(answer: pitch.Pitch) -> Revealed {
  revealed(Outcome { journey: Journey.of(11, [1, 3]) else panic("it's a valid journey"), answer })
}

test "revealed steps are as tall as their lifts, and the answer is on the same scale" {
  picture = answered(each(6100, 7300))
  expect picture.steps.map(it => "{it.name} {it.caption}") == ["B home", "C +1", "E♭ +3"]
  expect picture.steps.map(it => it.level) == [20.0, 29.5, 58.0]
  expect (picture.first, picture.answer, picture.last) == (20.0, 39.0, 58.0)
}

test "the staircase shrinks to fit an answer that's below it or above it" {
  (below, above) = (answered(5500), answered(6400))
  expect (below.answer, below.first, below.last) == (20.0, 39.0, 58.0)
  expect (above.first, above.last, above.answer) == (20.0, 50.4, 58.0)
}
