// A run of songs, and the answers that the listener has given so far.
import random
import ./journey { Journey, most_lifts }
import ./pitch { Pitch }
import ./song { Song }
import ./verdict { Verdict }

// A concert's number decides all of its music, so that two people can hear the same one.
pub type Number = Int where 1 <= it <= last_number
pub const last_number = 99_999

pub data Outcome { journey: Journey, answer: Pitch }

pub fn Outcome.verdict(self) -> Verdict { verdict.judge(@journey, @answer) }

// The words and the finale are claimed in terms of this verdict, so it's tied to the answer here.
pub proof fn an_outcome_judges_its_own_answer(outcome: Outcome) {
  spec judged = outcome.verdict()
  claim (100 * outcome.journey.opening + judged.miss - outcome.answer) % 1200 == 0
}

pub type Concert {
  pub readonly number: Number,
  pub readonly journeys: List<Journey>,
  pub readonly position: Int = 0,
  pub readonly answers: List<Pitch> = [],
}
  // No song is skipped, and none is answered twice.
  claim 0 <= @position < @journeys.size
  claim @answers.size == @position or @answers.size == @position + 1
  claim every method {
    @answers.starts_with(old @answers) and @journeys == old @journeys
  }

// Each song has one more lift than the one before.
pub fn Concert.new(number: Number) -> Concert {
  claim result.number == number and result.answers.is_empty() and result.journeys.size == 5
  claim every i, made in result.journeys { made.lifts.size == i + 1 }

  var rng = random.new(number)
  Concert { number, journeys: List.filled_by(most_lifts, i => Journey.random(edit rng, i + 1)) }
}

// A concert at its first unanswered song, or at its last if they've all been answered.
pub fn Concert.resumed(number: Number, answers: [Pitch]) -> Concert {
  claim result.number == number and result.answers == answers[..min(answers.size, 5)]
  claim result.position == min(answers.size, 4) and result.journeys.size == 5
  claim every i, made in result.journeys { made.lifts.size == i + 1 }

  var resumed = Concert(number)
  for given, answer in answers {
    invariant resumed.answers == answers[..min(given, 5)] and resumed.position == min(given, 4)

    resumed.answer(answer)
    resumed.advance()
  }

  resumed
}

pub fn Concert.journey(self) -> Journey { @journeys[@position] }

pub fn Concert.song(self) -> Song {
  claim result.journey == @journeys[@position]

  var rng = random.stream(@number, @position + 1)
  song.arrange(@journey(), edit rng)
}

pub fn Concert.is_on_last_song(self) -> Bool { @position == @journeys.size - 1 }

// How the current song went, once it has been answered.
pub fn Concert.outcome(self) -> Outcome? {
  claim (result is none) == (@answers.size == @position)
  claim if result is some(outcome) {
    outcome.journey == @journeys[@position] and outcome.answer == @answers[@position]
  }

  Outcome { journey: @journey(), answer: try @answers.get(@position) }
}

pub fn Concert.outcomes(self) -> List<Outcome> {
  claim result.map(outcome => outcome.answer) == @answers
  claim every i, outcome in result { outcome.journey == @journeys[i] }

  List.filled_by(@answers.size, i => Outcome { journey: @journeys[i], answer: @answers[i] })
}

// Only a song's first answer counts, since giving it reveals the home note.
pub fn Concert.answer(edit self, answer: Pitch) {
  claim if old @answers.size == @position {
    @answers == old @answers + [answer]
  } else {
    identical(self, old self)
  }

  if @answers.size == @position { @answers.push(answer) }
}

pub fn Concert.advance(edit self) {
  claim @answers == old @answers and @journeys == old @journeys
  claim @position == min(@answers.size, @journeys.size - 1)

  if @answers.size > @position and not @is_on_last_song() { @position += 1 }
}
