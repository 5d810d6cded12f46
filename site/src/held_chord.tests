import test_tabs { BrowserTab, css, wait }
import ./helpers {
  any_answers, bookmark_of, hear_song, last_score, notes_held, open_after, open_on, phone,
  scores_played, try_again, voice,
}
import ./pitch { Pitch }
import ./sound/score { HeldChord, Score }
import ./sound/speakers { Speakers }

const switch = "Hold the last chord"

// What's being held, outside any score.
data Sound { note: Pitch? = none, chord: HeldChord? = none }

port Ear {
  hear(sound: Sound)
}

// These tell the ear of each change. Unlike the real ones, they would hold a chord with no voice.
data HeardSpeakers { sound: Sound = Sound {} }

fn HeardSpeakers.change_to(edit self, sound: Sound) {
  if sound != @sound { Ear.hear(sound) }
  @sound = sound
}

HeardSpeakers is Speakers {
  fn play(edit self, _score: Score) { @change_to(Sound {}) }
  fn progress(self, elapsed: Duration) -> Duration? { elapsed }
  fn hold(edit self, pitch: Pitch) { @change_to(Sound { ..@sound, note: pitch }) }
  fn accompany(edit self, chord: HeldChord?) { @change_to(Sound { ..@sound, chord }) }
  fn hush(edit self) { @change_to(Sound {}) }
}

with test_tabs, Speakers = HeardSpeakers {}

fn sounds() -> List<Sound> { Ear.hear.calls.map(call => call.args.sound) }

// The voice's pitch and the chord's notes, from its bass up, as in "6200 over E♭ G B♭".
fn heard() -> Text {
  sound = sounds().last() else Sound {}
  note = sound.note.map(sung => "{sung}") else "nothing"
  chord = sound.chord else return note
  bass = chord.parts[0] / 100
  degrees = Set.of(chord.parts.map(part => (part / 100 - bass) % 12)).keys().sorted()
  "{note} over {degrees.map(degree => pitch.name(pitch.class_of(bass + degree))).join(" ")}"
}

// Concert 16's first, third and fifth songs open in C, and end in E♭, G♭ and A.
fn at_question(song: Int) -> BrowserTab {
  tab = open_after(16, any_answers(song - 1))
  hear_song(tab)
  tab
}

test "the switch starts off and makes no sound, and then the chord comes and goes with the voice" {
  tab = at_question(1)
  tab.click("Hear the voice")
  expect not tab.is_checked(switch) and heard() == "6300"
  wait(2s)
  tab.click(switch)
  expect tab.is_checked(switch) and sounds() == [Sound { note: 6300 }, Sound {}]
  tab.type(voice, "-100")
  expect heard() == "6200 over E♭ G B♭"
  wait(1590ms)
  expect heard() == "6200 over E♭ G B♭"
  wait(20ms)
  expect heard() == "nothing"
}

test "the chord doesn't move or break off through twenty seconds of dragging" {
  set_time_limit(2m)
  tab = at_question(1)
  tab.click(switch)
  box = tab.bounding_box(voice)
  height_of = [100.0, 200.0].map(cents => box.height / 2.0 + (box.height - 48.0) * cents / 2400.0)
  tab.point_at(voice, box.width / 2.0, height_of[0])
  tab.pointer_down()
  began = sounds().size - 1
  for (to, sung) in [(1, 6100), (0, 6200), (1, 6100), (0, 6200)] {
    tab.point_at(voice, box.width / 2.0, height_of[to])
    wait(5s)
    expect heard() == "{sung} over E♭ G B♭"
  }

  expect sounds()[began..].all(sound => sound.chord == sounds()[began].chord)
  tab.pointer_up()
  wait(2s)
  expect heard() == "nothing"
}

test "an answer ends the chord and is judged as ever, and the result's notes are sung alone" {
  tab = at_question(1)
  if each(false, true) { tab.click(switch) }
  tab.type(voice, "-100")
  tab.click("This is home")
  expect heard() == "nothing" and notes_held() == [6200]
  expect tab.is_visible("Caught between keys.") and tab.texts(css(".pull strong")) == ["67%"]
  expect tab.stored(:session, "bookmark") == bookmark_of(16, [6200])
  for (button, sung) in [("Home", "6000"), ("Yours", "6200"), ("Last key", "6300")] {
    tab.click(button)
    expect heard() == sung
  }
}

test "the switch stays on for a try, and no song, replay or step is changed by it" {
  for is_on in [false, true] {
    tab = at_question(1)
    if is_on { tab.click(switch) }
    tab.type(voice, "-100")
    tab.click("This is home")
    tab.click("Hear your note in C")
    changes = sounds().size
    tab.click(try_again)
    wait(1m)
    expect tab.is_checked(switch) == is_on and sounds().size == changes
    tab.click("Hear the voice")
    expect heard() == if is_on { "6300 over E♭ G B♭" } else { "6300" }
    tab.close()
  }

  expect scores_played().size == 8 and scores_played()[..4] == scores_played()[4..]
}

test "switching isn't hearing the voice, and she carries on through it until her breath is out" {
  tab = at_question(3)
  tab.click(switch)
  expect tab.is_disabled("This is home") and sounds() == []
  tab.click("Hear the voice")
  expect heard() == "6600 over G♭ B♭ D♭"
  for sound in ["6600", "6600 over G♭ B♭ D♭"] {
    wait(700ms)
    tab.click(switch)
    expect heard() == sound
  }

  expect notes_held() == [6600] and sounds().all(sound => sound.note == 6600)
  wait(210ms)
  expect heard() == "nothing"
}

test "starting again ends the voice and the chord, and only a reload turns the switch off" {
  set_time_limit(2m)
  tab = at_question(3)
  tab.click(switch)
  tab.click("Hear the voice")
  tab.click("Lost it? Start this song again")
  expect heard() == "nothing"
  hear_song(tab)
  expect tab.is_checked(switch)
  tab.reload()
  hear_song(tab)
  tab.click("Hear the voice")
  expect not tab.is_checked(switch) and heard() == "6600"
}

test "the switch stays on into practice, where each song has its own chord" {
  set_time_limit(2m)
  tab = at_question(5)
  tab.click(switch)
  tab.type(voice, "-10")
  expect heard() == "6890 over A D♭ E"
  tab.click("This is home")
  tab.click("See how you did")
  tab.click("Practice")
  for _ in 0..3 {
    hear_song(tab)
    expect tab.is_checked(switch) and heard() == "nothing"
    tab.click("Hear the voice")
    expect sounds().last()?.chord?.parts == last_score().entries.last()?.parts
    tab.click("This is home")
    tab.click("Next song")
  }
}

test "after a click on the switch or its words, the keys work the slider" {
  set_time_limit(2m)
  tab = at_question(5)
  if each(false, true) { tab.focus(switch) }
  words = css(".chord-switch")
  if each(false, true) {
    tab.click(switch)
  } else {
    box = tab.bounding_box(words)
    tab.point_at(words, box.width / 2.0, box.height / 2.0)
    tab.pointer_down()
    tab.pointer_up()
  }

  expect tab.is_checked(switch) and tab.is_focused(voice)
  tab.press("down")
  expect heard() == "6890 over A D♭ E"
  for key in ["space", "up", "enter"] { tab.press(key) }
  expect notes_held() == [6890, 6890, 6900] and tab.is_visible("The last chorus got you.")
}

test "the keyboard reaches the switch, and can turn it on and off again" {
  tab = at_question(1)
  tab.press("space")
  for _ in 0..4 { tab.press("tab") }
  for sound in ["6300 over E♭ G B♭", "6300"] {
    tab.press("space")
    expect heard() == sound and tab.is_focused(switch)
  }
}

test "on a phone, the switch and the answer's button show without scrolling, and take a tap" {
  set_time_limit(2m)
  tab = open_on(phone, each("/?concert=16", "/?practice"))
  hear_song(tab)
  for control in [css(".chord-switch"), "This is home"] {
    expect phone.shows(tab, control) and tab.bounding_box(control).height >= 44.0
  }

  expect phone.shows(tab, css("h1")) and not tab.overflows_horizontally(css("html"))
  tab.tap(switch)
  expect tab.is_checked(switch) and tab.is_focused(voice)
}

type Move = flip | slide | breathe | answer | compare | go_on | start_again
type Moves = List<Move> where it.size <= 8

test "whatever is pressed, there's a chord just when the voice sings at the question, switched on" (
  moves: Moves,
) {
  set_time_limit(2m)
  tab = at_question(1)
  var is_on = false
  for move in [Move.flip, :slide] + moves {
    is_asking = tab.is_visible("Where was home?")
    match move {
      :flip if is_asking => {
        tab.click(switch)
        is_on = not is_on
      }
      :slide if is_asking => tab.click("A little lower")
      :answer if is_asking => tab.press_in(voice, "enter")
      :start_again if is_asking => tab.click("Lost it? Start this song again")
      :compare if tab.is_visible("Yours") => tab.click("Yours")
      :start_again if tab.is_visible(try_again) => tab.click(try_again)
      :go_on if tab.is_visible("Next song") => tab.click("Next song")
      :go_on if tab.is_visible("Hear the choir") => hear_song(tab)
      :breathe => wait(30s)
      else => wait(500ms)
    }

    sound = sounds().last() else Sound {}
    expect (sound.chord is not none)
      == (is_on and sound.note is not none and tab.is_visible("Where was home?"))
  }
}
