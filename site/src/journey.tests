import random

test "the keys climb by the listed steps, and carry on past B" {
  journey = Journey.of(10, [1, 2, 3]) else panic("it's a valid journey")
  expect [0, 1, 2, 3].map(step => Text(pitch.name(journey.key(step)))) == ["B♭", "B", "D♭", "E"]
  expect [0, 1, 2, 3].map(step => journey.tonic(step)) == [58, 59, 61, 64]
  expect journey.climb() == 6 and journey.final_key() == 4
}

test "a journey has one to five lifts, and stops short of the octave" {
  expect Journey.of(0, []) is none
  expect Journey.of(0, [1, 1, 1, 1, 1, 1]) is none
  expect Journey.of(0, [3, 3, 3, 3]) is none
  expect Journey.of(0, [3, 3, 3, 2]) is not none
}

test "a random journey has the lifts that were asked for" (seed: u32) {
  var rng = random.new(seed)
  for count in 1..=most_lifts { expect Journey.random(edit rng, count).lifts.size == count }
}

test "a song may open in any key" {
  var rng = random.new(1)
  expect Set.of(List.filled_by(200, _ => Journey.random(edit rng, 2).opening)).size == 12
}
