// The ways to another song: on through the concert, in and out of practice, and to a new concert.
import ./address
import ./conductor
import ./game
import ./level { Level }
import ./practice
import ./saved

pub fn go_on() {
  if practice.is_on { return next_practice_song() }
  conductor.stop()
  game.advance_concert()
}

pub fn new_concert() {
  address.go_to(:new_concert)
  conductor.stop()
  game.draw_concert()
}

// Back can bring up a page as it was left, before its song was answered on a later visit.
task catch_up {
  run while not practice.is_on
    and not game.current.answers.starts_with(saved.resume(game.current.number).answers)

  conductor.stop()
  game.reopen_concert()
}

pub fn start_practice() {
  address.go_to(:practice)
  open_practice()
}

task resume_practice {
  if address.is_practice() { open_practice() }
}

fn open_practice() {
  // Otherwise a reload would lose a concert that has no link and no answers yet.
  if address.linked_number() is none { saved.make_own(game.current.number) }
  next_practice_song()
}

fn next_practice_song() {
  conductor.stop()
  practice.draw_song()
  game.go_to_start()
}

pub fn choose_level(level: Level) {
  saved.choose_level(level)
  next_practice_song()
}

task follow_other_tabs {
  run while game.phase == :waiting and practice.is_stale

  practice.draw_song()
}

pub fn leave_practice() {
  address.go_to(:concert)
  conductor.stop()
  practice.leave()
  game.show_concert()
}
