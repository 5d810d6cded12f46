// Takes the song that's up from its first screen to its result, and starts and stops what's sung.
import ./address
import ./game
import ./performance { NoSound }
import ./pitch { Pitch }
import ./practice
import ./question
import ./replay
import ./soloist
import ./song { Phrase }
import ./views/in_view

// The browser couldn't play the song at the last press.
pub var has_failed = false

// This tells each such press from the one before, since one can fail before anything is drawn.
pub var failed_presses = 0

// Only one thing sounds at a time, so this comes before every song, replay, note and new screen.
// Whatever was singing would otherwise hush the next sound when its own time is up.
fn interrupt() {
  sing_song.stop()
  sing_phrases.stop()
  soloist.stop()
  @has_failed = false
}

// A new score takes over the speakers and the choir. If none follows, they have to be stopped too.
pub fn stop(on_step: Int = 0) {
  interrupt()
  performance.stop(on_step)
}

// Sings the song from its beginning, whichever attempt this is.
pub fn listen() {
  interrupt()
  game.begin_song()
  address.end_warning()
  in_view.show_choir()
  practice.mark_begun()
  sing_song()
}

action sing_song() {
  restart if running

  await performance.perform_song(game.current_song(), game.attempt.guide()) catch NoSound(_) {
    performance.stop(0)
    @has_failed = true
    @failed_presses += 1
    game.go_to_start()
    return
  }

  question.ask()
}

// A song that the browser couldn't play doesn't take the place of the last one heard.
task mark_song_heard {
  run while game.phase == :listening and performance.has_sounded

  practice.mark_heard()
}

// A song can't be paused, since the point is to carry its first note through all of it.
pub fn stop_song() {
  stop()
  game.go_to_start()
}

pub fn start_again() {
  if game.attempt.has_first_screen() { stop_song() } else { listen() }
}

pub fn answer() {
  game.answer(question.chosen_note() else return)
  replay_journey()
}

pub fn replay_journey() {
  interrupt()
  in_view.show_choir()
  sing_phrases(replay.journey(game.current_song()))
}

pub fn audition(step: Int) {
  shown = game.outcome else return
  interrupt()
  sing_phrases([replay.audition(game.current_song(), step, shown.answer)])
}

// A result doesn't depend on its sound, so it says nothing if that fails.
action sing_phrases(phrases: List<Phrase>) {
  restart if running

  await performance.perform(phrases) catch NoSound(_) { performance.stop(performance.step) }
}

pub fn hear_note(note: Pitch) {
  stop(on_step: performance.step)
  soloist.sing(note)
}
