// The answers that have been given in one tab. A concert's number gives back all of its music, so
// only the answers have to be kept with it.
import json { Json }
import ./concert { Number }
import ./pitch { Pitch }

// `number` is the concert that opens when the address names none. `answers` has every concert's, by
// its number.
pub type Bookmark { pub readonly number: Number? = none, answers: Map<Int, List<Pitch>> = Map() }
  // No answer to any concert is ever lost or replaced.
  claim every method {
    every asked: Number { @answers_to(asked).starts_with((old self).answers_to(asked)) }
  }

pub Bookmark is Json {
  is_saved = true
  version = 2
  fn upgrade(take old: BookmarkV1) -> Bookmark { old.gathered() }
}

pub fn Bookmark.new() -> Bookmark { Bookmark {} }

pub fn Bookmark.answers_to(self, number: Number) -> List<Pitch> { @answers.get(number) else [] }

pub fn Bookmark.move_to(edit self, number: Number) {
  claim @number == number
  claim every asked: Number { @answers_to(asked) == (old self).answers_to(asked) }

  @number = number
}

// Keeps the answers to those of a concert's songs that had none. Returns whether there were any.
pub fn Bookmark.keep(edit self, number: Number, answers: [Pitch]) -> Bool {
  spec had = (old self).answers_to(number)
  claim @number == old @number and result == (answers.size > had.size)
  claim @answers_to(number) == if result { had + answers[had.size..] } else { had }
  claim every other: Number {
    other == number or @answers_to(other) == (old self).answers_to(other)
  }

  kept = @answers_to(number)
  if answers.size <= kept.size { return false }
  @answers[number] = kept + answers[kept.size..]
  true
}

// What a tab may still have stored from version 1. There `answers` are those of the concert
// `number`, and `earlier` has the others', and often a stale copy of that one's too.
data BookmarkV1 {
  number: Number? = none,
  answers: List<Pitch> = [],
  earlier: Map<Int, List<Pitch>> = Map(),
}

pub BookmarkV1 is Json

fn BookmarkV1.gathered(take self) -> Bookmark {
  claim result.number == old @number
  claim every asked: Number {
    result.answers_to(asked)
      == if old @number == asked { old @answers } else { (old @earlier).get(asked) else [] }
  }

  var answers = @earlier
  if @number is some(own) { answers[own] = @answers }
  Bookmark { number: @number, answers }
}
