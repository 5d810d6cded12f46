// The song that's up, what it counts as, and how far the listener has got with it. Nothing here
// makes a sound: conductor.stet takes a song through its phases, and navigation.stet chooses the
// next.
import ./address
import ./concert { Concert, Number, Outcome }
import ./guide { Guide }
import ./level { Level }
import ./pitch { Pitch }
import ./practice
import ./saved
import ./song { Song }

pub type Phase = waiting | listening | searching | revealed | finished

// What singing and answering a song counts as. Once it has an answer, that's a further try.
pub type Attempt = concert_song | practice_song(Level) | further_try

pub fn Attempt.guide(self) -> Guide {
  match self {
    :concert_song => :off
    :practice_song(level) => level.guide
    :further_try => :full
  }
}

// A further try starts from a result.
pub fn Attempt.has_first_screen(self) -> Bool { self != :further_try }

// While practice is on, its song stands in for this concert's.
pub var current = first_concert()
pub var phase = first_phase(@current)

// The answer to a further try at the song, while that try's result is shown.
pub var uncounted: Pitch? = none

pub live journey = practice.current?.journey else @current.journey()

live first_outcome = if practice.current is some(exercise) {
  exercise.outcome()
} else {
  @current.outcome()
}

pub live attempt: Attempt = if @first_outcome is not none {
  :further_try
} else if practice.current is some(exercise) {
  :practice_song(exercise.level)
} else {
  :concert_song
}

// The result that's shown. A further try hides it, and then has its own.
pub live outcome: Outcome? = if @phase == :revealed {
  @first_outcome.map(first => Outcome { ..first, answer: @uncounted else first.answer })
} else {
  none
}

pub fn current_song() -> Song { practice.current?.song() else @current.song() }

fn first_concert() -> Concert {
  saved.resume(address.linked_number() else saved.own_number() else random_number())
}

fn first_phase(resumed: Concert) -> Phase {
  if resumed.outcome() is none { :waiting } else { :finished }
}

fn random_number() -> Number { 1 + Random.below(concert.last_number) }

// A further try's result doesn't outlast its screen.
fn enter(next: Phase) {
  @phase = next
  @uncounted = none
}

pub fn begin_song() { enter(:listening) }

pub fn ask_for_home() { enter(:searching) }

// Goes back to the screen that the song is started from.
pub fn go_to_start() {
  enter(if @attempt.has_first_screen() { :waiting } else { :revealed })
}

pub fn answer(given: Pitch) {
  enter(:revealed)
  match @attempt {
    :concert_song => answer_in_concert(given)
    :practice_song(_) => practice.answer(given)
    :further_try => @uncounted = given
  }
}

fn answer_in_concert(given: Pitch) {
  @current.answer(given)
  saved.keep_answer(@current)

  // A link leads back to its concert, but only the plain address leads back to the tab's own.
  if address.linked_number() is none or saved.own_number() is none {
    saved.make_own(@current.number)
  }
}

pub fn advance_concert() {
  enter(if @current.is_on_last_song() { :finished } else { :waiting })
  @current.advance()
}

// Shows the concert's first unanswered song, or its finale.
pub fn show_concert() { enter(first_phase(@current)) }

// Takes up the answers that this tab has saved for the concert.
pub fn reopen_concert() {
  @current = saved.resume(@current.number)
  show_concert()
}

pub fn draw_concert() {
  @current = unanswered_concert()
  saved.make_own(@current.number)
  show_concert()
}

fn unanswered_concert() -> Concert {
  loop {
    drawn = saved.resume(random_number())
    if drawn.answers.is_empty() { return drawn }
  }
}
