// "Where was home?": the slider that moves the voice, and the chord that can be held under her.
import ./game
import ./pitch { Pitch }
import ./slide { Slide }
import ./soloist
import ./sound/score { HeldChord }
import ./sound/speakers { Speakers }

pub var slid: Slide = 0
pub var has_heard_voice = false

// The switch "Hold the last chord", which keeps its setting from one question to the next.
pub var holds_last_chord = false

// What the choir holds whenever the sliding voice sings.
live held_chord: HeldChord? = if @holds_last_chord and game.phase == :searching {
  HeldChord.of(game.current_song())
} else {
  none
}

pub fn ask() {
  @slid = 0
  @has_heard_voice = false
  game.ask_for_home()
}

// Nobody should answer with a note that they haven't heard.
pub fn chosen_note() -> Pitch? {
  if game.phase != :searching or not @has_heard_voice { return none }
  slide.pitch_at(game.journey, @slid)
}

pub fn slide_to(position: Slide) {
  @slid = position
  @has_heard_voice = true
  soloist.sing(slide.pitch_at(game.journey, position))
  accompany_voice()
}

pub fn nudge(cents: Int) { slide_to(slide.moved(@slid, cents)) }

pub fn hear_voice() { slide_to(@slid) }

pub fn grab_voice() {
  soloist.grab()
  hear_voice()
}

pub fn switch_chord(is_on: Bool) {
  // It doesn't start, move or stop the voice, and doesn't count as hearing her.
  claim never uses Speakers except [Speakers.accompany]
  claim before accompany_voice() {
    @slid == old @slid and @has_heard_voice == old @has_heard_voice and game.phase == old game.phase
  }

  // The speakers hear of it at once if she's singing, and otherwise not at all.
  claim Speakers.accompany.calls.size == if old soloist.note is none { 0 } else { 1 }

  @holds_last_chord = is_on
  accompany_voice()
}

fn accompany_voice() {
  claim before Speakers.accompany(chord) {
    soloist.note is not none
      and (chord is not none) == (@holds_last_chord and game.phase == :searching)
  }

  claim before Speakers.accompany(chord) {
    if chord is some(held) { held.hides_home(game.journey) }
  }

  if soloist.note is not none { Speakers.accompany(@held_chord) }
}
