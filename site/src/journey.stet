// The keys that a song climbs through.
import random { Rng }
import ./pitch { Note, PitchClass }

pub const most_lifts = 5

// A climb of twelve semitones would end at home, and the last chorus would sing out the answer.
pub const highest_climb = 11

// The lead sings the home note between this F and the E above middle C, where it's easy to hum.
const lowest_home = 53

// How many semitones one change of key rises.
pub type Lift = Int where 1 <= it <= 3

// A journey's steps are numbered from 0, which is the opening key, to `lifts.size`.
pub type Journey { pub readonly opening: PitchClass, pub readonly lifts: List<Lift> }
  claim 1 <= @lifts.size <= most_lifts
  claim 1 <= total(@lifts) <= highest_climb

pub fn total(lifts: [Lift]) -> Int { lifts.sum(lift => Int(lift)) }

pub fn Journey.of(opening: PitchClass, lifts: [Lift]) -> Journey? {
  claim (result is not none) == (1 <= lifts.size <= 5 and total(lifts) < 12)
  claim if result is some(journey) { journey.opening == opening and journey.lifts == lifts }

  if not (1 <= lifts.size <= most_lifts and total(lifts) <= highest_climb) { return none }
  Journey { opening, lifts }
}

// Most lifts are a half step or a whole step, as they are in church.
const usual_lifts: List<Lift> = [1, 1, 1, 2, 2, 3]

pub fn Journey.random(edit rng: Rng, lift_count: Int) -> Journey {
  require 1 <= lift_count <= most_lifts
  claim result.lifts.size == lift_count

  loop {
    lifts = List.filled_by(lift_count, _ => usual_lifts[rng.below(usual_lifts.size)])
    if Journey.of(rng.below(12), lifts) is some(journey) { return journey }
  }
}

// Every climb that this many lifts can make is as likely as any other, so there's no good guess.
pub fn Journey.unguessable(edit rng: Rng, opening: PitchClass, lift_count: Int) -> Journey {
  require 1 <= lift_count <= most_lifts
  claim result.opening == opening and result.lifts.size == lift_count

  climb = rng.between(lift_count, min(3 * lift_count, highest_climb))
  loop {
    lifts = List.filled_by(lift_count, _ => Lift(rng.between(1, 3)))
    if total(lifts) == climb { return Journey { opening, lifts } }
  }
}

// How many semitones a step is above the opening key.
pub fn Journey.height(self, step: Int) -> Int {
  require 0 <= step <= @lifts.size

  total(@lifts[..step])
}

pub fn Journey.climb(self) -> Int { @height(@lifts.size) }

pub fn Journey.key(self, step: Int) -> PitchClass {
  require 0 <= step <= @lifts.size
  claim result == (@opening + @lifts[..step].sum(lift => Int(lift))) % 12

  pitch.class_of(@opening + @height(step))
}

pub fn Journey.final_key(self) -> PitchClass {
  // The final key is the opening key plus the listed steps, and is never the opening key again.
  claim result == (@opening + @lifts.sum(lift => Int(lift))) % 12
  claim result != @opening

  @key(@lifts.size)
}

// The home note of a step's key, in the octave where the lead sings it.
pub fn Journey.tonic(self, step: Int) -> Note {
  require 0 <= step <= @lifts.size
  claim result % 12 == (@opening + total(@lifts[..step])) % 12
  claim 53 <= result <= 75  // In a song, the lead's range is F3 to E♭5.

  pitch.first_from(lowest_home, @opening) + @height(step)
}

pub fn Journey.home(self) -> Note { @tonic(0) }

pub fn Journey.final_tonic(self) -> Note { @tonic(@lifts.size) }
