test "veiled steps share the width, and rise evenly" {
  expect veiled(1).map(it => (it.left, it.level)) == [(0.0, 20.0), (50.0, 34.0)]
  expect veiled(4).map(it => it.middle()) == [10.0, 30.0, 50.0, 70.0, 90.0]
  expect veiled(4).map(it => it.level) == [20.0, 29.5, 39.0, 48.5, 58.0]
}
