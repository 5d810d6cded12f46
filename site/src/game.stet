// The concert that's being played, and how far the listener has got with its song, or with the
// practice song that stands in for it.
import ./address
import ./concert { Concert, Number, Outcome }
import ./guide { Guide }
import ./level { Level }
import ./performance { NoSound }
import ./pitch { Pitch }
import ./practice
import ./replay
import ./saved
import ./slide { Slide }
import ./soloist
import ./song { Phrase, Song }
import ./sound/score { HeldChord }
import ./sound/speakers { Speakers }

pub type Phase = waiting | listening | searching | revealed | finished

// What singing and answering a song counts as. Once it has an answer, that's a further try.
pub type Attempt = concert_song | practice_song(Level) | further_try

pub fn Attempt.guide(self) -> Guide {
  match self {
    :concert_song => :off
    :practice_song(level) => level.guide
    :further_try => :full
  }
}

// A further try starts from a result.
pub fn Attempt.has_first_screen(self) -> Bool { self != :further_try }

pub var current = first_concert()
pub var phase = first_phase(@current)
pub var slid: Slide = 0

// Nobody should answer with a note that they haven't heard.
pub var has_heard_voice = false

// The switch "Hold the last chord".
pub var holds_last_chord = false

// The browser couldn't play the song at the last press. The count tells each such press from the
// one before, since a press can fail before anything is drawn.
pub var has_failed = false
pub var failed_presses = 0

// The answer to a further try at the song, while that try's result is shown.
pub var uncounted: Pitch? = none

pub live journey = practice.current?.journey else @current.journey()

live first_outcome = if practice.current is some(exercise) {
  exercise.outcome()
} else {
  @current.outcome()
}

pub live attempt: Attempt = if @first_outcome is not none {
  :further_try
} else if practice.current is some(exercise) {
  :practice_song(exercise.level)
} else {
  :concert_song
}

// The result that's shown. A further try hides it, and then has its own.
pub live outcome: Outcome? = if @phase == :revealed {
  @first_outcome.map(first => Outcome { ..first, answer: @uncounted else first.answer })
} else {
  none
}

// What the choir holds whenever the sliding voice sings.
live held_chord: HeldChord? = if @holds_last_chord and @phase == :searching {
  HeldChord.of(current_song())
} else {
  none
}

fn first_concert() -> Concert {
  saved.resume(address.linked_number() else saved.own_number() else random_number())
}

fn first_phase(resumed: Concert) -> Phase {
  if resumed.outcome() is none { :waiting } else { :finished }
}

// Back can bring up a page as it was left, before its song was answered on a later visit.
task catch_up {
  run while not practice.is_on
    and not @current.answers.starts_with(saved.resume(@current.number).answers)

  stop()
  @current = saved.resume(@current.number)
  enter(first_phase(@current))
}

task resume_practice {
  if address.is_practice() { open_practice() }
}

task follow_other_tabs {
  run while @phase == :waiting and practice.is_stale

  practice.draw_song()
}

// A song that the browser couldn't play doesn't take the place of the last one heard.
task mark_song_heard {
  run while @phase == :listening and performance.has_sounded

  practice.mark_heard()
}

fn random_number() -> Number { 1 + Random.below(concert.last_number) }

fn unanswered_concert() -> Concert {
  loop {
    drawn = saved.resume(random_number())
    if drawn.answers.is_empty() { return drawn }
  }
}

fn current_song() -> Song { practice.current?.song() else @current.song() }

// Its button can be a long way below the choir. The stage and the heading fit on every screen
// together, so the second scroll doesn't undo the first.
fn show_choir() {
  Window.scroll_into_view("heading")
  Window.scroll_into_view("stage")
}

// A further try's result doesn't outlast its screen.
fn enter(next: Phase) {
  @phase = next
  @uncounted = none
}

fn ask_for_home() {
  @slid = 0
  @has_heard_voice = false
  enter(:searching)
}

// Goes back to the screen that the song is started from.
fn rest() {
  enter(if @attempt.has_first_screen() { :waiting } else { :revealed })
}

// Only one thing sounds at a time, so this comes before every song, replay, note and new screen.
// Whatever was singing would otherwise hush the next sound when its own time is up.
fn interrupt() {
  sing_song.stop()
  sing_phrases.stop()
  soloist.stop()
  @has_failed = false
}

// A new score takes over the speakers and the choir. If none follows, they have to be stopped too.
fn stop(on_step: Int = 0) {
  interrupt()
  performance.stop(on_step)
}

pub fn listen() {
  interrupt()
  enter(:listening)
  address.end_warning()
  show_choir()
  practice.mark_begun()
  sing_song()
}

action sing_song() {
  restart if running

  await performance.perform_song(current_song(), @attempt.guide()) catch NoSound(_) {
    performance.stop(0)
    @has_failed = true
    @failed_presses += 1
    rest()
    return
  }

  ask_for_home()
}

// A song can't be paused, since the point is to carry its first note through all of it.
pub fn go_to_start() {
  stop()
  rest()
}

pub fn start_again() {
  if @attempt.has_first_screen() { go_to_start() } else { listen() }
}

pub fn slide_to(position: Slide) {
  @slid = position
  @has_heard_voice = true
  soloist.sing(slide.pitch_at(@journey, position))
  accompany_voice()
}

pub fn switch_chord(is_on: Bool) {
  // It doesn't start, move or stop the voice, and doesn't count as hearing her.
  claim never uses Speakers except [Speakers.accompany]
  claim before accompany_voice() {
    @slid == old @slid and @has_heard_voice == old @has_heard_voice and @phase == old @phase
  }

  // The speakers hear of it at once if she's singing, and otherwise not at all.
  claim Speakers.accompany.calls.size == if old soloist.note is none { 0 } else { 1 }

  @holds_last_chord = is_on
  accompany_voice()
}

fn accompany_voice() {
  claim before Speakers.accompany(chord) {
    soloist.note is not none and (chord is not none) == (@holds_last_chord and @phase == :searching)
  }

  claim before Speakers.accompany(chord) {
    if chord is some(held) { held.hides_home(@journey) }
  }

  if soloist.note is not none { Speakers.accompany(@held_chord) }
}

pub fn nudge(cents: Int) { slide_to(slide.moved(@slid, cents)) }

pub fn hear_voice() { slide_to(@slid) }

pub fn grab_voice() {
  soloist.grab()
  hear_voice()
}

pub fn answer() {
  if @phase != :searching or not @has_heard_voice { return }
  given = slide.pitch_at(@journey, @slid)
  enter(:revealed)
  match @attempt {
    :concert_song => answer_in_concert(given)
    :practice_song(_) => practice.answer(given)
    :further_try => @uncounted = given
  }

  replay_journey()
}

fn answer_in_concert(given: Pitch) {
  @current.answer(given)
  saved.keep_answer(@current)

  // A link leads back to its concert, but only the plain address leads back to the tab's own.
  if address.linked_number() is none or saved.own_number() is none {
    saved.make_own(@current.number)
  }
}

action sing_phrases(phrases: List<Phrase>) {
  restart if running

  await performance.perform(phrases) catch NoSound(_) { performance.stop(performance.step) }
}

pub fn replay_journey() {
  interrupt()
  show_choir()
  sing_phrases(replay.journey(current_song()))
}

pub fn audition(step: Int) {
  shown = @outcome else return
  interrupt()
  sing_phrases([replay.audition(current_song(), step, shown.answer)])
}

pub fn hear_note(note: Pitch) {
  stop(on_step: performance.step)
  soloist.sing(note)
}

pub fn go_on() {
  if practice.is_on { return next_practice_song() }
  stop()
  enter(if @current.is_on_last_song() { :finished } else { :waiting })
  @current.advance()
}

pub fn start_practice() {
  address.go_to(:practice)
  open_practice()
}

fn open_practice() {
  // Otherwise a reload would lose a concert that has no link and no answers yet.
  if address.linked_number() is none { saved.make_own(@current.number) }
  next_practice_song()
}

fn next_practice_song() {
  practice.draw_song()
  go_to_start()
}

pub fn choose_level(level: Level) {
  saved.choose_level(level)
  next_practice_song()
}

pub fn leave_practice() {
  address.go_to(:concert)
  stop()
  practice.leave()
  enter(first_phase(@current))
}

pub fn new_concert() {
  address.go_to(:new_concert)
  @current = unanswered_concert()
  saved.make_own(@current.number)
  go_to_start()
}
