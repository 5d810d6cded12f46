// Where things stand on the stage. A level is a percentage of the stage's height.
import ./concert { Outcome }
import ./pitch { semitone }

// The lowest step has room for its label, and the highest has room for the choir.
const lowest_level = 20.0
const highest_level = 58.0
const tallest_semitone = 14.0

// `left` and `width` are percentages of the staircase's width.
pub data Step { key number: Int, left: F64, width: F64, level: F64, name: Text, caption: Text }

pub fn Step.middle(self) -> F64 { @left + @width / 2.0 }

// The heights that have to fit, in cents above the first key.
data Scale { low: Int, high: Int }

fn Scale.level(self, height: Int) -> F64 {
  fitted = (highest_level - lowest_level) / F64(@high - @low)
  lowest_level + F64(height - @low) * min(fitted, tallest_semitone / F64(semitone))
}

fn step(number: Int, lift_count: Int, level: F64, name: Str, caption: Str) -> Step {
  width = 100.0 / F64(lift_count + 1)
  Step { number, left: F64(number) * width, width, level, name, caption }
}

// Until a song is answered its steps are all alike. This isn't told the keys or the lifts, so it
// can't give them away.
pub fn veiled(lift_count: Int) -> List<Step> {
  scale = Scale { low: 0, high: lift_count * semitone }
  List.filled_by(lift_count + 1, number => {
    name = if number == 0 { "Home" } else { "?" }
    step(number, lift_count, scale.level(number * semitone), name, "")
  })
}

// The true staircase, with the answer's level on the same scale.
pub data Revealed { steps: List<Step>, first: F64, last: F64, answer: F64 }

pub fn revealed(outcome: Outcome) -> Revealed {
  claim result.steps.size == outcome.journey.lifts.size + 1
  claim every number, shown in result.steps {
    shown.number == number and shown.name == pitch.name(outcome.journey.key(number))
  }

  claim every i, lift in outcome.journey.lifts { result.steps[i + 1].caption == "+{lift}" }

  journey = outcome.journey
  answer = outcome.verdict().height
  top = journey.climb() * semitone
  scale = Scale { low: min(0, answer), high: max(top, answer) }
  steps = List.filled_by(journey.lifts.size + 1, number => {
    level = scale.level(journey.height(number) * semitone)
    caption = if number == 0 { "home" } else { "+{journey.lifts[number - 1]}" }
    step(number, journey.lifts.size, level, pitch.name(journey.key(number)), caption)
  })

  Revealed { steps, first: scale.level(0), last: scale.level(top), answer: scale.level(answer) }
}
