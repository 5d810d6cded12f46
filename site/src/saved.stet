// What the browser keeps between visits.
import json { Json }
import storage
import ./concert { Concert, Number }
import ./pitch { Pitch }
import ./tally { History }

// The number gives back all of a concert's music, so only the answers have to be kept with it.
data Bookmark { number: Number? = none, answers: List<Pitch> = [] }
Bookmark is Json

// Each tab has its own concert, and they all add to one history.
live bookmark = storage.slot("bookmark", Bookmark {}, area: :session)
live history_slot = storage.slot("history", History {})

pub live history = @history_slot.value

pub fn last_number() -> Number? { @bookmark.value.number }

pub fn answers_to(number: Number) -> List<Pitch> {
  if last_number() == number { @bookmark.value.answers } else { [] }
}

pub fn keep_place(current: Concert) {
  answers = current.outcomes().map(outcome => outcome.answer)
  @bookmark.set(Bookmark { number: current.number, answers })
}

pub fn keep_answer(current: Concert) {
  outcome = current.outcome() else return
  @history_slot.change(it => it.add(outcome))
  keep_place(current)
}
