// The practice song that's being played, if any. Nothing here knows of the concert.
import random
import ./exercise { Exercise }
import ./pitch { Pitch }
import ./saved

pub var current: Exercise? = none

pub live is_on = @current is not none

// From then on, the concert history no longer decides the level.
task keep_first_level {
  run while @is_on and not saved.has_standing

  saved.keep_standing()
}

pub fn draw_song() {
  var rng = random.new(Random.bytes(8).load_le64(0))
  @current = Exercise.draw(edit rng, saved.standing.level, saved.recent_homes)
}

pub fn leave() { @current = none }

pub fn begin_song() {
  if @current is some(begun) { saved.keep_begun(begun.journey.opening) }
}

pub fn answer(given: Pitch) {
  var answered = @current else return
  if not answered.answer(given) { return }
  @current = answered
  saved.count_practice(answered)
}
