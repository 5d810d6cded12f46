// What the browser keeps between visits.
import storage
import ./bookmark { Bookmark }
import ./concert { Concert, Number }
import ./tally { History }

// Each tab has its own answers, and they all add to one history.
live bookmark_slot = storage.slot("bookmark", Bookmark(), area: :session)
live history_slot = storage.slot("history", History {})

pub live history = @history_slot.value

pub fn last_number() -> Number? { @bookmark_slot.value.number }

pub fn resume(number: Number) -> Concert {
  Concert.resumed(number, @bookmark_slot.value.answers_to(number))
}

// Returns whether the concert had an answer that's new to this tab.
pub fn keep_place(current: Concert) -> Bool {
  @bookmark_slot.change(it => it.keep(current.number, current.answers))
}

pub fn keep_answer(current: Concert) {
  outcome = current.outcome() else return
  if keep_place(current) { @history_slot.change(it => it.add(outcome)) }
}
