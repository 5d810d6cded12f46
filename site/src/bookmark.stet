// The answers that have been given in one tab. A concert's number gives back all of its music, so
// only the answers have to be kept with it.
import json { Json }
import ./concert { Number }
import ./pitch { Pitch }

// `number` and `answers` are those of the concert that opens when the address names none, and
// `earlier` has the answers to the others.
pub type Bookmark {
  pub readonly number: Number? = none,
  answers: List<Pitch> = [],
  earlier: Map<Int, List<Pitch>> = Map(),
}
  // No answer to any concert is ever lost or replaced.
  claim every method {
    every asked: Number { @answers_to(asked).starts_with((old self).answers_to(asked)) }
  }

pub Bookmark is Json

pub fn Bookmark.new() -> Bookmark { Bookmark {} }

pub fn Bookmark.answers_to(self, number: Number) -> List<Pitch> {
  if @number == number { @answers } else { @earlier.get(number) else [] }
}

pub fn Bookmark.move_to(edit self, number: Number) {
  claim @number == number
  claim every asked: Number { @answers_to(asked) == (old self).answers_to(asked) }

  kept = @answers_to(number)
  if @number is some(left) and left != number { @earlier[left] = @answers }
  @number = number
  @answers = kept
}

// Keeps the answers to those of a concert's songs that had none. Returns whether there were any.
pub fn Bookmark.keep(edit self, number: Number, answers: [Pitch]) -> Bool {
  spec had = (old self).answers_to(number)
  claim @number == old @number and result == (answers.size > had.size)
  claim @answers_to(number) == if result { had + answers[had.size..] } else { had }
  claim every other: Number {
    other == number or @answers_to(other) == (old self).answers_to(other)
  }

  kept = @answers_to(number)
  if answers.size <= kept.size { return false }
  all = kept + answers[kept.size..]
  if @number == number { @answers = all } else { @earlier[number] = all }
  true
}
