// The concert that's being played, and how far the listener has got with its song, or with the
// practice song that stands in for it.
import ./address
import ./concert { Concert, Number, Outcome }
import ./guide { Guide }
import ./level { Level }
import ./performance { NoSound }
import ./pitch { Pitch }
import ./practice
import ./replay
import ./saved
import ./slide { Slide }
import ./soloist
import ./song { Phrase, Song }
import ./sound/score { HeldChord }
import ./sound/speakers { Speakers }

pub type Phase = waiting | listening | searching | revealed | finished

pub var current = first_concert()
pub var phase = first_phase(@current)
pub var slid: Slide = 0

// Nobody should answer with a note that they haven't heard.
pub var has_heard_voice = false

// The switch "Hold the last chord".
pub var holds_last_chord = false

// How many presses in a row the browser couldn't play the song for.
pub var failed_presses = 0

// The answer to a further try at the song, while that try's result is shown.
pub var uncounted: Pitch? = none

pub live journey = practice.current?.journey else @current.journey()

// Once a song has this, singing it again is a further try.
live first_outcome = if practice.current is some(exercise) {
  exercise.outcome()
} else {
  @current.outcome()
}

// The result that's shown. A further try hides it, and then has its own.
pub live outcome: Outcome? = if @phase == :revealed {
  @first_outcome.map(first => Outcome { ..first, answer: @uncounted else first.answer })
} else {
  none
}

// What the choir holds whenever the sliding voice sings.
live held_chord: HeldChord? = if @holds_last_chord and @phase == :searching {
  HeldChord.of(current_song())
} else {
  none
}

fn first_concert() -> Concert {
  saved.resume(address.linked_number() else saved.own_number() else random_number())
}

fn first_phase(resumed: Concert) -> Phase {
  if resumed.outcome() is none { :waiting } else { :finished }
}

// Back can bring up a page as it was left, before its song was answered on a later visit.
task catch_up {
  run while not practice.is_on
    and not @current.answers.starts_with(saved.resume(@current.number).answers)

  leave_screen()
  @current = saved.resume(@current.number)
  @phase = first_phase(@current)
}

task resume_practice {
  if address.is_practice() { open_practice() }
}

task follow_other_tabs {
  run while @phase == :waiting and practice.is_stale

  practice.draw_song()
}

// A song that the browser couldn't play doesn't take the place of the last one heard.
task mark_song_heard {
  run while @phase == :listening and performance.has_sounded

  practice.mark_heard()
}

fn random_number() -> Number { 1 + Random.below(concert.last_number) }

fn unanswered_concert() -> Concert {
  loop {
    drawn = saved.resume(random_number())
    if drawn.answers.is_empty() { return drawn }
  }
}

fn current_song() -> Song { practice.current?.song() else @current.song() }

// Its button can be a long way below the choir. The stage and the heading fit on every screen
// together, so the second scroll doesn't undo the first.
fn show_choir() {
  Window.scroll_into_view("heading")
  Window.scroll_into_view("stage")
}

pub action listen() {
  restart if running

  @phase = :listening
  address.end_warning()
  show_choir()
  practice.mark_begun()
  guide = if @first_outcome is none {
    practice.current?.level.guide else Guide.off
  } else {
    Guide.full
  }

  await performance.perform_song(current_song(), guide) catch NoSound(_) {
    performance.stop(0)
    @failed_presses += 1
    @phase = resting_phase()
    return
  }

  ask_for_home()
}

pub fn retry() {
  sing_again.stop()
  soloist.stop()
  @uncounted = none
  listen()
}

// A further try has no first screen, so it goes back to the first answer's result.
fn resting_phase() -> Phase {
  if @first_outcome is none { :waiting } else { :revealed }
}

fn ask_for_home() {
  @failed_presses = 0
  @slid = 0
  @has_heard_voice = false
  @phase = :searching
}

// Whatever was singing has to stop first, or it would hush the next sound when its own time is up.
fn stop_singing(on_step: Int) {
  listen.stop()
  sing_again.stop()
  soloist.stop()
  performance.stop(on_step)
  @failed_presses = 0
}

fn leave_screen() {
  stop_singing(0)
  @uncounted = none
}

// A song can't be paused, since the point is to carry its first note through all of it.
pub fn go_to_start() {
  leave_screen()
  @phase = resting_phase()
}

pub fn start_again() {
  if @first_outcome is none { go_to_start() } else { retry() }
}

pub fn slide_to(position: Slide) {
  @slid = position
  @has_heard_voice = true
  soloist.sing(slide.pitch_at(@journey, position))
  accompany_voice()
}

pub fn switch_chord(is_on: Bool) {
  // It doesn't start, move or stop the voice, and doesn't count as hearing her.
  claim never uses Speakers except [Speakers.accompany]
  claim before accompany_voice() {
    @slid == old @slid and @has_heard_voice == old @has_heard_voice and @phase == old @phase
  }

  // The speakers hear of it at once if she's singing, and otherwise not at all.
  claim Speakers.accompany.calls.size == if old soloist.note is none { 0 } else { 1 }

  @holds_last_chord = is_on
  accompany_voice()
}

fn accompany_voice() {
  claim before Speakers.accompany(chord) {
    soloist.note is not none and (chord is not none) == (@holds_last_chord and @phase == :searching)
  }

  claim before Speakers.accompany(chord) {
    if chord is some(held) { held.hides_home(@journey) }
  }

  if soloist.note is not none { Speakers.accompany(@held_chord) }
}

pub fn nudge(cents: Int) { slide_to(slide.moved(@slid, cents)) }

pub fn hear_voice() { slide_to(@slid) }

pub fn grab_voice() {
  soloist.grab()
  hear_voice()
}

pub fn answer() {
  if @phase != :searching or not @has_heard_voice { return }
  given = slide.pitch_at(@journey, @slid)
  if @first_outcome is not none {
    @uncounted = given
  } else if practice.is_on {
    practice.answer(given)
  } else {
    answer_in_concert(given)
  }

  @phase = :revealed
  replay_journey()
}

fn answer_in_concert(given: Pitch) {
  @current.answer(given)
  saved.keep_answer(@current)

  // A link leads back to its concert, but only the plain address leads back to the tab's own.
  if address.linked_number() is none or saved.own_number() is none {
    saved.make_own(@current.number)
  }
}

action sing_again(phrases: List<Phrase>) {
  restart if running

  soloist.stop()
  @failed_presses = 0
  await performance.perform(phrases) catch NoSound(_) { performance.stop(performance.step) }
}

pub fn replay_journey() {
  show_choir()
  sing_again(replay.journey(current_song()))
}

pub fn audition(step: Int) {
  shown = @outcome else return
  sing_again([replay.audition(current_song(), step, shown.answer)])
}

pub fn hear_note(note: Pitch) {
  stop_singing(performance.step)
  soloist.sing(note)
}

pub fn go_on() {
  if practice.is_on { return next_practice_song() }
  leave_screen()
  @phase = if @current.is_on_last_song() { :finished } else { :waiting }
  @current.advance()
}

pub fn start_practice() {
  address.go_to(:practice)
  open_practice()
}

fn open_practice() {
  // Otherwise a reload would lose a concert that has no link and no answers yet.
  if address.linked_number() is none { saved.make_own(@current.number) }
  next_practice_song()
}

fn next_practice_song() {
  practice.draw_song()
  go_to_start()
}

pub fn choose_level(level: Level) {
  saved.choose_level(level)
  next_practice_song()
}

pub fn leave_practice() {
  address.go_to(:concert)
  leave_screen()
  practice.leave()
  @phase = first_phase(@current)
}

pub fn new_concert() {
  address.go_to(:new_concert)
  @current = unanswered_concert()
  saved.make_own(@current.number)
  go_to_start()
}
