// What the browser keeps between visits.
import storage
import ./bookmark { Bookmark }
import ./concert { Concert, Number }
import ./exercise { Exercise, RecentHomes }
import ./level { Level, Standing }
import ./pitch { PitchClass }
import ./tally { History }

// Each tab has its own answers, and they all add to one history.
live bookmark_slot = storage.slot("bookmark", Bookmark(), area: :session)
live history_slot = storage.slot("history", History {})

pub live history = @history_slot.value

// The concert that opens when the address names none.
pub fn own_number() -> Number? { @bookmark_slot.value.number }

pub fn resume(number: Number) -> Concert {
  Concert.resumed(number, @bookmark_slot.value.answers_to(number))
}

pub fn make_own(number: Number) { @bookmark_slot.change(it => it.move_to(number)) }

pub fn keep_answer(current: Concert) {
  outcome = current.outcome() else return
  is_new = @bookmark_slot.change(it => it.keep(current.number, current.answers))
  if is_new { @history_slot.change(it => it.add(outcome)) }
}

// Every tab shares these. Until a standing has been saved, it's the one that the history suggests.
live standing_slot = storage.slot("standing", Standing.first(@history))
live homes_slot = storage.slot("practice-homes", RecentHomes {})

pub live standing = @standing_slot.value
pub live has_standing = @standing_slot.found is not none
pub live recent_homes = @homes_slot.value

pub fn keep_standing() {
  @standing_slot.change(_ => {})
}

pub fn choose_level(level: Level) { @standing_slot.change(it => it.choose(level)) }

pub fn count_practice(answered: Exercise) {
  outcome = answered.outcome() else return
  @standing_slot.change(it => it.count(answered.level, outcome.verdict().is_home()))
}

pub fn keep_begun(home: PitchClass) { @homes_slot.change(it => it.begun = home) }

pub fn keep_heard(home: PitchClass) { @homes_slot.change(it => it.heard = home) }
