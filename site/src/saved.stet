// What the browser keeps between visits.
import storage
import ./bookmark { Bookmark }
import ./concert { Concert, Number }
import ./tally { History }

// Each tab has its own answers, and they all add to one history.
live bookmark_slot = storage.slot("bookmark", Bookmark(), area: :session)
live history_slot = storage.slot("history", History {})

pub live history = @history_slot.value

// The concert that opens when the address names none.
pub fn own_number() -> Number? { @bookmark_slot.value.number }

pub fn resume(number: Number) -> Concert {
  Concert.resumed(number, @bookmark_slot.value.answers_to(number))
}

pub fn make_own(number: Number) { @bookmark_slot.change(it => it.move_to(number)) }

pub fn keep_answer(current: Concert) {
  outcome = current.outcome() else return
  is_new = @bookmark_slot.change(it => it.keep(current.number, current.answers))
  if is_new { @history_slot.change(it => it.add(outcome)) }
}
