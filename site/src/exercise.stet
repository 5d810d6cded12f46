// One practice song, and its first answer.
import json { Json }
import random { Rng }
import ./concert { Outcome }
import ./journey { Journey }
import ./level { Level }
import ./pitch { Pitch, PitchClass }
import ./song { Song }

// The homes of the last practice song that's known to have been heard, and of the last one that was
// begun. The page learns of a song's sound a moment late, so that one may have been heard too.
pub data RecentHomes { heard: PitchClass? = none, begun: PitchClass? = none }
pub RecentHomes is Json

pub fn RecentHomes.has(self, home: PitchClass) -> Bool { @heard == home or @begun == home }

pub type Exercise {
  pub readonly level: Level,
  pub readonly journey: Journey,
  // This decides the song's chords, rhythm and tune.
  seed: u64,
  pub readonly first_answer: Pitch? = none,
}
  claim @journey.lifts.size == @level.lifts
  claim every method {
    old @first_answer is none or @first_answer == old @first_answer
  }

pub fn Exercise.draw(edit rng: Rng, level: Level, recent: RecentHomes) -> Exercise {
  claim result.level == level and result.first_answer is none
  claim result.journey.opening != recent.heard and result.journey.opening != recent.begun

  loop {
    home = rng.below(12)
    if recent.has(home) { continue }
    journey = Journey.unguessable(edit rng, home, level.lifts)
    return Exercise { level, journey, seed: rng.next() }
  }
}

pub fn Exercise.song(self) -> Song {
  claim result.journey == @journey

  var rng = random.new(@seed)
  song.arrange(@journey, edit rng)
}

pub fn Exercise.outcome(self) -> Outcome? {
  Outcome { journey: @journey, answer: try @first_answer }
}

// Returns whether this was the first answer, which is the only one that counts.
pub fn Exercise.answer(edit self, answer: Pitch) -> Bool {
  claim result == (old @first_answer is none)
  claim identical(self, Exercise { ..old self, first_answer: old @first_answer else answer })

  if @first_answer is not none { return false }
  @first_answer = answer
  true
}
