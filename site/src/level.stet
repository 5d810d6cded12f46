// How hard practice is, and how that follows the listener's answers.
import json { Json }
import ./guide { Guide }
import ./journey { most_lifts }
import ./tally { History }

pub type LiftCount = Int where 1 <= it <= most_lifts

pub data Level { lifts: LiftCount, guide: Guide }
pub Level is Json

fn Level.harder(self) -> Level {
  match @guide {
    :full => Level { ..self, guide: :part }
    :part => Level { ..self, guide: :off }
    :off if @lifts < most_lifts => Level { lifts: @lifts + 1, guide: :part }
    :off => self
  }
}

fn Level.easier(self) -> Level {
  match @guide {
    :off => Level { ..self, guide: :part }
    :part => Level { ..self, guide: :full }
    :full if @lifts > 1 => Level { ..self, lifts: @lifts - 1 }
    :full => self
  }
}

// The second find in a row moves the level, and the streak then starts again.
pub type Streak = Int where 0 <= it <= 1

// `best` is the most lifts at which a streak of two was made with no guide.
pub type Standing {
  pub readonly level: Level,
  pub readonly streak: Streak = 0,
  pub readonly best: LiftCount? = none,
}
  // The best never falls.
  claim every method { (@best else 0) >= (old @best else 0) }

pub Standing is Json

spec fn is_mastered(history: History, lifts: Int) -> Bool {
  history.by_lifts.get(lifts) is some(tally)
    and tally.songs > 0
    and tally.found >= tally.songs - tally.found
}

pub fn Standing.first(history: History) -> Standing {
  claim result.level.guide == :full and result.streak == 0 and result.best is none
  claim every fewer in 1..result.level.lifts { is_mastered(history, fewer) }
  claim result.level.lifts == 5 or not is_mastered(history, result.level.lifts)

  for lifts in 1..most_lifts {
    tally = history.after(lifts)
    if tally.songs == 0 or 2 * tally.found < tally.songs {
      return Standing { level: Level { lifts, guide: :full } }
    }
  }

  Standing { level: Level { lifts: most_lifts, guide: :full } }
}

// A streak belongs to the level that it was made at.
pub fn Standing.choose(edit self, level: Level) {
  claim @level == level and @best == old @best
  claim @streak == if level == old @level { old @streak } else { 0 }

  if level != @level { @streak = 0 }
  @level = level
}

pub fn Standing.at(take self, level: Level) -> Standing {
  @choose(level)
  self
}

spec fn Level.rises_to(self, next: Level) -> Bool {
  if @guide == :off and @lifts == 5 { return next == self }
  (@guide, next.guide, next.lifts - @lifts) is (:full, :part, 0)
    | (:part, :off, 0)
    | (:off, :part, 1)
}

spec fn Level.falls_to(self, next: Level) -> Bool {
  if @guide == :full and @lifts == 1 { return next == self }
  (@guide, next.guide, @lifts - next.lifts) is (:off, :part, 0)
    | (:part, :full, 0)
    | (:full, :full, 1)
}

// Counts the first answer to a song of the level `sung`. Another tab may have moved the level
// during that song, but the answer is the later change, so it moves on from the song's own.
pub fn Standing.count(edit self, sung: Level, is_found: Bool) {
  spec is_second = is_found and old @level == sung and old @streak == 1
  claim if is_second {
    sung.rises_to(@level) and @streak == 0
  } else if is_found {
    @level == sung and @streak == 1
  } else {
    sung.falls_to(@level) and @streak == 0
  }

  claim if is_second and sung.guide == :off {
    @best == max(old @best else 0, sung.lifts)
  } else {
    @best == old @best
  }

  // Nobody who misses is marched on, or given a best that they didn't earn with no guide.
  claim is_found or (@level.lifts <= sung.lifts and @level.guide != :off)
  claim @best == old @best or (is_found and sung.guide == :off and @best == sung.lifts)

  @choose(sung)
  if is_found and @streak == 0 {
    @streak = 1
    return
  }

  if is_found and sung.guide == :off { @best = max(@best else sung.lifts, sung.lifts) }
  @level = if is_found { sung.harder() } else { sung.easier() }
  @streak = 0
}
