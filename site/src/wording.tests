import random
import ./slide

// The song climbs from D, through F, to G.
fn answered(answer: pitch.Pitch) -> Outcome {
  Outcome { journey: Journey.of(2, [3, 2]) else panic("it's a valid journey"), answer }
}

test "the headline says where the answer landed" {
  expect headline(answered(6190)) == "Right on the note."
  expect headline(answered(6240)) == "You found home."
  expect headline(answered(6250)) == "Just next door."
  expect headline(answered(6400)) == "Caught between keys."
  expect headline(answered(6500)) == "Lift 1 stayed with you."
  expect headline(answered(6700)) == "The last chorus got you."
  expect headline(answered(6800)) == "Just above the staircase."
  expect headline(answered(7000)) == "You left the staircase."
  expect headline(answered(6000)) == "Just below the staircase."
}

// The slider reaches each note from both sides, so a word for a movement would be wrong for one.
test "no headline says which way the voice slid" (seed: u32) {
  var rng = random.new(seed)
  journey = Journey.random(edit rng, 1 + rng.below(5))
  for cents in -1200..=0 by 10 {
    said = headline(Outcome { journey, answer: slide.pitch_at(journey, cents) })
    expect said == headline(Outcome { journey, answer: slide.pitch_at(journey, cents + 1200) })
    expect not ["up", "down", "climb", "rose", "fell", "came", "went", "kept"].any(
      word => said.contains(word)
    )
  }
}

test "the account gives the miss from the nearest home note" {
  expect account(answered(6180)) == "Home was D, and your note was 20 cents flat."
  expect account(answered(7400))
    == "Home was D, and your note was exactly in tune. It was in another octave, which counts the same."
  expect account(answered(6300))
    == "Home was D. Your note was 1 semitone sharp of home, closest to E♭."
  expect account(answered(7170))
    == "Home was D. Your note was 2.3 semitones flat of home in another octave, closest to C."
}

test "the pull is put in words" {
  expect pull(answered(6150)) == "Your memory didn’t follow the choir up to G."
  expect pull(answered(6400)) == "Your memory rose 40% of the way from D to G."
  expect pull(answered(6700)) == "Your memory followed the choir all the way up to G."
  expect pull(answered(7000)) == "Your note was too far from both D and G to tell."
}
