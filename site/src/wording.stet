// Says how an answer went.
import ./concert { Outcome }
import ./pitch { semitone }

// A miss of this many cents or fewer is hard to hear.
const in_tune = 10

pub fn distance(cents: Int) -> Text {
  size = cents.abs()
  if size < semitone { return size.with_noun("cent", "cents") }
  if size % semitone == 0 { return (size / semitone).with_noun("semitone", "semitones") }
  "{(F64(size) / F64(semitone)).to_fixed(1)} semitones"
}

pub fn headline(outcome: Outcome) -> Text {
  verdict = outcome.verdict()
  if verdict.miss.abs() <= in_tune { return "Right on the note." }
  match verdict.step(outcome.journey) {
    some(0) => "You found home."
    some(step) if step == outcome.journey.lifts.size => "The last chorus got you."
    some(step) => "Lift {step} stayed with you."
    none if verdict.miss.abs() <= semitone => "Just next door."
    none if verdict.pull is none => "You left the staircase."
    none if verdict.pull == 0 => "You came down too far."
    none if verdict.pull == 100 => "You kept on climbing."
    none => "Caught between keys."
  }
}

pub fn account(outcome: Outcome) -> Text {
  verdict = outcome.verdict()
  home = "Home was {pitch.name(outcome.journey.opening)}"
  direction = if verdict.miss > 0 { "sharp" } else { "flat" }
  miss = if verdict.miss == 0 { "exactly in tune" } else { "{distance(verdict.miss)} {direction}" }
  is_in_own_octave = outcome.answer - verdict.miss == outcome.journey.home() * semitone
  if verdict.is_home() {
    aside = if is_in_own_octave { "" } else { " It was in another octave, which counts the same." }
    return "{home}, and your note was {miss}.{aside}"
  }

  reference = if is_in_own_octave { "home" } else { "home in another octave" }
  "{home}. Your note was nearest {pitch.name(verdict.nearest)}, {miss} of {reference}."
}
