// The practice song that's being played, if any. Nothing here knows of the concert.
import random
import ./exercise { Exercise }
import ./pitch { Pitch }
import ./saved

pub var current: Exercise? = none

var is_begun = false

pub live is_on = @current is not none

// Another tab can move the level, or play a song with the same home, after this one is drawn.
pub live is_stale = @current is some(drawn)
  and (drawn.level != saved.standing.level
    or (not @is_begun and saved.recent_homes.has(drawn.journey.opening)))

// A song keeps its own level until it's answered, whatever another tab does meanwhile.
pub live standing = if @current is some(sung) and sung.first_answer is none {
  saved.standing.at(sung.level)
} else {
  saved.standing
}

// From then on, the concert history no longer decides the level.
task keep_first_level {
  run while @is_on and not saved.has_standing

  saved.keep_standing()
}

pub fn draw_song() {
  var rng = random.new(Random.bytes(8).load_le64(0))
  @current = Exercise.draw(edit rng, saved.standing.level, saved.recent_homes)
  @is_begun = false
}

pub fn leave() { @current = none }

pub fn mark_begun() {
  @is_begun = true
  if @current is some(begun) { saved.keep_begun(begun.journey.opening) }
}

pub fn mark_heard() {
  if @current is some(heard) { saved.keep_heard(heard.journey.opening) }
}

pub fn answer(given: Pitch) {
  var answered = @current else return
  if not answered.answer(given) { return }
  @current = answered
  saved.count_practice(answered)
}
