// The concert that's being played, and how far the listener has got.
import router
import ./concert { Concert, Number }
import ./performance { NoSound }
import ./pitch { Pitch }
import ./replay
import ./saved
import ./slide { Slide }
import ./soloist
import ./song { Phrase }

pub type Phase = waiting | listening | searching | revealed | finished

pub var current = first_concert()
pub var phase = first_phase(@current)
pub var slid: Slide = 0

// Nobody should answer with a note that they haven't heard.
pub var has_heard_voice = false

// How many presses in a row the browser couldn't play the song for.
pub var silent_tries = 0

pub live journey = @current.journey()

fn first_concert() -> Concert {
  saved.resume(number_in_address() else saved.own_number() else random_number())
}

fn first_phase(resumed: Concert) -> Phase {
  if resumed.outcome() is none { :waiting } else { :finished }
}

// Back can bring up a page as it was left, before its song was answered on a later visit.
task catch_up {
  run while not @current.answers.starts_with(saved.resume(@current.number).answers)

  stop_singing(0)
  @current = saved.resume(@current.number)
  @phase = first_phase(@current)
}

fn number_in_address() -> Number? { Number.of(try router.query("concert")?.to_int()) }

fn random_number() -> Number { 1 + Random.below(concert.last_number) }

fn unanswered_concert() -> Concert {
  loop {
    drawn = saved.resume(random_number())
    if drawn.answers.is_empty() { return drawn }
  }
}

pub action listen() {
  restart if running

  @phase = :listening
  await performance.perform_song(@current.song()) catch NoSound(_) {
    performance.stop(0)
    @silent_tries += 1
    @phase = :waiting
    return
  }

  ask_for_home()
}

fn ask_for_home() {
  @slid = 0
  @has_heard_voice = false
  @phase = :searching
}

// Whatever was singing has to stop first, or it would hush the next sound when its own time is up.
fn stop_singing(on_step: Int) {
  listen.stop()
  sing_again.stop()
  soloist.stop()
  performance.stop(on_step)
  @silent_tries = 0
}

// A song can't be paused, since the point is to carry its first note through all of it.
pub fn go_to_start() {
  stop_singing(0)
  @phase = :waiting
}

pub fn slide_to(position: Slide) {
  @slid = position
  @has_heard_voice = true
  soloist.sing(slide.pitch_at(@journey, position))
}

pub fn nudge(cents: Int) { slide_to(slide.moved(@slid, cents)) }

pub fn hear_voice() { slide_to(@slid) }

pub fn grab_voice() {
  soloist.hold()
  hear_voice()
}

pub fn answer() {
  if @phase != :searching or not @has_heard_voice { return }
  @current.answer(slide.pitch_at(@journey, @slid))
  saved.keep_answer(@current)

  // A link leads back to its concert, but only the plain address leads back to the tab's own.
  if number_in_address() is none or saved.own_number() is none { saved.make_own(@current.number) }
  @phase = :revealed
  replay_journey()
}

action sing_again(phrases: List<Phrase>) {
  restart if running

  soloist.stop()
  await performance.perform(phrases) catch NoSound(_) { performance.stop(performance.step) }
}

pub fn replay_journey() { sing_again(replay.journey(@current.song())) }

pub fn audition(step: Int) {
  outcome = @current.outcome() else return
  sing_again([replay.audition(@current.song(), step, outcome.answer)])
}

pub fn hear_note(note: Pitch) {
  stop_singing(performance.step)
  soloist.sing(note)
}

pub fn go_on() {
  stop_singing(0)
  @phase = if @current.is_on_last_song() { :finished } else { :waiting }
  @current.advance()
}

pub fn new_concert() {
  // Otherwise a reload would go back to the concert that a friend had linked to.
  if router.query("concert") is not none { router.replace("?") }
  @current = unanswered_concert()
  saved.make_own(@current.number)
  go_to_start()
}
