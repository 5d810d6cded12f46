// It climbs from D, through E, to G.
fn d_to_g() -> Journey { Journey.of(2, [2, 3]) else panic("it's a valid journey") }

test "an answer is home until it's a quarter tone away" {
  expect judge(d_to_g(), 6249).is_home() and judge(d_to_g(), 6151).is_home()
  expect not judge(d_to_g(), 6250).is_home() and judge(d_to_g(), 6250).nearest == 3
  expect not judge(d_to_g(), 6150).is_home() and judge(d_to_g(), 6150).nearest == 1
}

test "the octave of an answer makes no difference" {
  answer = each(3820, 5020, 6220, 7420)
  expect judge(d_to_g(), answer) == Verdict { miss: 20, height: 20, pull: 4, nearest: 2 }
}

test "the pull is the share of the way from the first key to the last" {
  pulls = [6200, 6300, 6400, 6533, 6700].map(answer => judge(d_to_g(), answer).pull else -1)
  expect pulls == [0, 20, 40, 67, 100]
}

test "the pull stops at the ends of the staircase, and isn't measured far beyond them" {
  expect judge(d_to_g(), 6000).pull == 0 and judge(d_to_g(), 5990).pull is none
  expect judge(d_to_g(), 6900).pull == 100 and judge(d_to_g(), 6910).pull is none
}

test "after a long climb, the last key is at the top although it's just below a home note" {
  journey = Journey.of(0, [3, 3, 3, 2]) else panic("it's a valid journey")
  expect judge(journey, 7100) == Verdict { miss: -100, height: 1100, pull: 100, nearest: 11 }
  expect judge(journey, 7160) == Verdict { miss: -40, height: -40, pull: 0, nearest: 0 }
}

test "an answer that's as close to both ends is below the first, unless it's named for the last" {
  to_b = Journey.of(0, [3, 3, 3, 2]) else panic("it's a valid journey")
  to_b_flat = Journey.of(0, [3, 3, 3, 1]) else panic("it's a valid journey")
  expect judge(to_b, 7150) == Verdict { miss: -50, height: 1150, pull: 100, nearest: 11 }
  expect judge(to_b_flat, 7100) == Verdict { miss: -100, height: -100, pull: 0, nearest: 11 }
}

test "an answer lands on a step only if it's that key's own note" {
  steps = [6210, 6300, 5190, 6700].map(answer => judge(d_to_g(), answer).step(d_to_g()) else -1)
  expect steps == [0, -1, 1, 2]
}
