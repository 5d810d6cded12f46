import random

test "a chorus and its turn fill four bars" (seed: u32) {
  var rng = random.new(seed)
  expect chorus(edit rng).sum(cue => cue.ticks) == 12 * ticks_per_beat
  expect turn(edit rng).sum(cue => cue.ticks) == 4 * ticks_per_beat
}

test "a chorus starts on its key's chord, and comes back to it from a dominant" (seed: u32) {
  var rng = random.new(seed)
  cues = chorus(edit rng)
  expect cues[0].numeral == :one and cues[arrival].numeral == :one
  expect cues[arrival - 1].numeral.bass == 7
}

test "the lead only holds the home note over chords that have it" (seed: u32) {
  var rng = random.new(seed)
  for cue in chorus(edit rng) + welcome + List.filled_by(11, i => before_closing(i + 1)) {
    if cue.has_lead { expect cue.numeral.in_key(0).has(0) }
  }
}

test "choruses have many different changes" {
  var rng = random.new(1)
  changes = List.filled_by(200, _ => chorus(edit rng).map(cue => cue.numeral.label).join(" "))
  expect Set.of(changes).size >= 30
}
