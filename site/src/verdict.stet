// How an answer is judged. Everything here is in cents, and nothing depends on the answer's octave.
import ./journey { Journey }
import ./pitch { Pitch, PitchClass, octave, semitone }

// An answer that's nearer than this to a note is nearer to it than to any other.
const quarter_tone = 50

// An answer further than this from both ends of the staircase is lost, rather than pulled.
const reach = 200

pub type Percent = Int where 0 <= it <= 100

pub data Verdict {
  // How sharp the answer is of the nearest home note, in any octave. A flat one is negative.
  miss: Int,
  // How far the answer is above the first step, in the octave that's closest to the staircase.
  height: Int,
  // The share of the way from the first key to the last. It's none if the answer is lost.
  pull: Percent?,
  // The note that the answer is closest to.
  nearest: PitchClass,
}

pub fn Verdict.is_home(self) -> Bool { -quarter_tone < @miss < quarter_tone }

// Moves `cents` by whole octaves, to within half an octave of `center`.
fn fold(cents: Int, center: Int) -> Int {
  lowest = center - octave / 2
  lowest + (cents - lowest).floor_mod(octave)
}

// A tie goes away from zero, so that an answer is only given home's name if it counts as home.
fn whole_semitones(cents: Int) -> Int {
  count = (cents.abs() + quarter_tone) / semitone
  if cents < 0 { -count } else { count }
}

fn pull_at(height: Int, top: Int) -> Percent? {
  if not (-reach <= height <= top + reach) { return none }
  (100 * height.clamp(0, top) + top / 2) / top
}

pub fn judge(journey: Journey, answer: Pitch) -> Verdict {
  spec past_home = (answer - 100 * journey.opening + 1200) % 1200
  claim result.is_home() == (past_home < 50 or past_home > 1150)
  claim result.is_home() == (result.nearest == journey.opening)
  claim if past_home == 0 { result.miss == 0 and result.pull == 0 }

  // Nobody is told that they found home when they only echoed the last chorus.
  claim if answer % 1200 == 100 * journey.final_key() {
    not result.is_home() and result.pull == 100
  }

  above_home = answer - journey.opening * semitone
  top = journey.climb() * semitone
  miss = fold(above_home, 0)
  nearest = pitch.class_of(journey.opening + whole_semitones(miss))

  // A note can be as far above the last step as it is below the first. It's then read as below,
  // unless it has been given the last key's name.
  height = fold(above_home, if nearest == journey.final_key() { top } else { top / 2 })
  Verdict { miss, height, pull: pull_at(height, top), nearest }
}

pub proof fn octaves_count_the_same(journey: Journey, answer: Pitch, other: Pitch) {
  require (answer - other) % 1200 == 0
  claim judge(journey, answer) == judge(journey, other)
}

// The miss is the answer's distance from the closest home note, and no note is closer than the one
// that's named.
pub proof fn the_miss_is_the_shortest(journey: Journey, answer: Pitch) {
  spec verdict = judge(journey, answer)
  claim (100 * journey.opening + verdict.miss - answer) % 1200 == 0 and -600 <= verdict.miss < 600
  claim (answer - 100 * verdict.nearest + 1250) % 1200 <= 100
}

// How far a height is below the first step or above the last.
spec fn overshoot(height: Int, top: Int) -> Int { max(0, max(-height, height - top)) }

// The height is the answer's own note, and no other octave of it is closer to the staircase.
pub proof fn the_closest_octave_is_read(journey: Journey, answer: Pitch, octaves: Int) {
  spec top = 100 * journey.lifts.sum(lift => Int(lift))
  spec height = judge(journey, answer).height
  claim (100 * journey.opening + height - answer) % 1200 == 0
  claim overshoot(height, top) <= overshoot(height + 1200 * octaves, top)
}

pub proof fn the_pull_is_the_share_of_the_climb(journey: Journey, answer: Pitch) {
  spec top = 100 * journey.lifts.sum(lift => Int(lift))
  spec height = judge(journey, answer).height
  spec pull = judge(journey, answer).pull
  claim (pull is none) == (overshoot(height, top) > 200)
  claim if -200 <= height <= 0 { pull == 0 }
  claim if top <= height <= top + 200 { pull == 100 }

  // In between, it's within half a percent of the exact share.
  claim if 0 <= height <= top {
    pull is some(percent) and -top < 2 * (percent * top - 100 * height) <= top
  }
}

// The step whose own home note the answer is, if there is one.
pub fn Verdict.step(self, journey: Journey) -> Int? {
  claim match result {
    some(step) => 0 <= step <= journey.lifts.size and journey.key(step) == @nearest
    none => every step in 0..=journey.lifts.size { journey.key(step) != @nearest }
  }

  for step in 0..=journey.lifts.size {
    if journey.key(step) == @nearest { return step }
  }

  none
}
