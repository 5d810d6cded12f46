// Says how an answer went.
import ./concert { Outcome }
import ./journey { Journey }
import ./level { Level }
import ./pitch { semitone }

// A miss of this many cents or fewer is hard to hear.
const in_tune = 10

pub fn distance(cents: Int) -> Text {
  size = cents.abs()
  if size < semitone { return size.with_noun("cent", "cents") }
  if size % semitone == 0 { return (size / semitone).with_noun("semitone", "semitones") }
  "{(F64(size) / F64(semitone)).to_fixed(1)} semitones"
}

pub fn percent(share: Int?) -> Text { share.map(it => "{it}%") else "–" }

pub fn level(shown: Level) -> Text {
  "{shown.lifts.with_noun("lift", "lifts")}, {shown.guide.label}"
}

pub fn headline(outcome: Outcome) -> Text {
  spec judged = outcome.verdict()
  claim (result == "Right on the note." or result == "You found home.") == judged.is_home()
  claim (result == "The last chorus got you.") == (judged.nearest == outcome.journey.final_key())

  verdict = outcome.verdict()
  if verdict.miss.abs() <= in_tune { return "Right on the note." }
  match verdict.step(outcome.journey) {
    some(0) => "You found home."
    some(step) if step == outcome.journey.lifts.size => "The last chorus got you."
    some(step) => "Lift {step} stayed with you."
    none if verdict.miss.abs() <= semitone => "Just next door."
    none if verdict.pull is none => "You left the staircase."
    none if verdict.pull == 0 => "Just below the staircase."
    none if verdict.pull == 100 => "Just above the staircase."
    none => "Caught between keys."
  }
}

pub fn account(outcome: Outcome) -> Text {
  spec named = "Home was {pitch.name(outcome.journey.opening)}"
  claim result.starts_with(named + ",") or result.starts_with(named + ".")

  verdict = outcome.verdict()
  home = "Home was {pitch.name(outcome.journey.opening)}"
  direction = if verdict.miss > 0 { "sharp" } else { "flat" }
  miss = if verdict.miss == 0 { "exactly in tune" } else { "{distance(verdict.miss)} {direction}" }
  is_in_own_octave = outcome.answer - verdict.miss == outcome.journey.home() * semitone
  if verdict.is_home() {
    aside = if is_in_own_octave { "" } else { " It was in another octave, which counts the same." }
    return "{home}, and your note was {miss}.{aside}"
  }

  reference = if is_in_own_octave { "home" } else { "home in another octave" }
  "{home}. Your note was {miss} of {reference}, closest to {pitch.name(verdict.nearest)}."
}

pub fn pull(outcome: Outcome) -> Text {
  claim match outcome.verdict().pull {
    none => result.starts_with("Your note was too far")
    some(0) => result.starts_with("Your memory didn’t follow")
    some(100) => result.starts_with("Your memory followed")
    some(share) => result.starts_with("Your memory rose {share}%")
  }

  verdict = outcome.verdict()
  (first, last) = (pitch.name(outcome.journey.opening), pitch.name(outcome.journey.final_key()))
  match verdict.pull {
    none => "Your note was too far from both {first} and {last} to tell."
    some(0) => "Your memory didn’t follow the choir up to {last}."
    some(100) => "Your memory followed the choir all the way up to {last}."
    some(percent) => "Your memory rose {percent}% of the way from {first} to {last}."
  }
}

// The headline and the pull are shown together, so neither may contradict the other. After a climb
// of one semitone, home and the last key meet at 50%.
pub proof fn the_headline_agrees_with_the_pull(outcome: Outcome) {
  spec said = headline(outcome)
  claim match outcome.verdict().pull {
    none => said == "You left the staircase."
    some(share) => match said[..] {
      "Right on the note." => share <= 10
      "You found home." => share < 50
      "Just below the staircase." => share == 0
      "Just next door." => share <= 50
      "The last chorus got you." => share >= 50
      "Just above the staircase." => share == 100
      "You left the staircase." => false
      else => 0 < share < 100
    }
  }
}

// An answer is put below or above the staircase just when its note is there, in any octave. Home's
// neighbors and the last key's own note have headlines of their own.
pub proof fn the_headline_says_where_the_note_is(outcome: Outcome) {
  spec judged = outcome.verdict()
  spec top = 100 * outcome.journey.climb()
  spec is_apart = judged.miss.abs() > 100 and judged.step(outcome.journey) is none
  claim (headline(outcome) == "Just below the staircase.")
    == (is_apart and -200 <= judged.height < 0)
  claim (headline(outcome) == "Just above the staircase.")
    == (is_apart and top < judged.height <= top + 200)
}

pub fn route(journey: Journey) -> Text {
  claim result.starts_with(
    pitch.name(journey.opening) + journey.lifts.map(lift => " + {lift}").join("") + " semitone"
  )
  claim result.ends_with(" = {pitch.name(journey.final_key())}")

  lifts = journey.lifts.map(lift => " + {lift}").join("")
  unit = if journey.climb() == 1 { "semitone" } else { "semitones" }
  "{pitch.name(journey.opening)}{lifts} {unit} = {pitch.name(journey.final_key())}"
}
