import test_tabs { css, open_tab, wait }
import ./concert { Concert }
import ./helpers {
  FakeSpeakers, any_answers, hear_song, known_concert, last_score, notes_held, open_after, song_of,
  voice,
}
import ./sound/score { Score }
import ./pitch

with test_tabs, Speakers = FakeSpeakers {}

// The call takes 6.12 seconds, as does a chorus. A turn takes 2.04, and the amen 4.59.
test "the choir climbs the stairs as the song goes on" {
  tab = open_tab("/")
  expect tab.texts(css(".stair")) == ["Home", "?"]
  tab.click("Hear the choir")
  expect tab.is_visible("This is home.") and tab.texts(css(".sung")) == ["Home…"]
  wait(7s)
  expect tab.is_visible("The first key")
  wait(6s)
  expect tab.is_visible("Going up…") and tab.texts(css(".occupied")) == ["Home"]
  wait(2s)
  expect tab.is_visible("Lift 1 of 1") and tab.texts(css(".occupied")) == ["?"]
  wait(9s)
  expect tab.is_visible("Still got it?")
  wait(2s)
  expect tab.is_visible("Where was home?")
}

test "README.md's first song can be played with the keys, as it says" {
  tab = open_tab("/?concert=16")
  tab.press("enter")
  wait(26s)
  expect tab.is_visible("Where was home?")
  for key in ["space"] + List.filled(30, "down") + ["enter"] { tab.press(key) }
  expect tab.is_visible("Right on the note.") and tab.is_visible("C + 3 semitones = E♭")
  expect tab.texts(css(".pull strong")) == ["0%"] and tab.texts(css(".stair b")) == ["C", "E♭"]
}

test "stopping sends the choir back to the first step, and asks for no answer" {
  tab = open_tab("/")
  tab.click("Hear the choir")
  wait(15s)
  expect Speakers.hush.calls.is_empty()
  tab.click("Stop")
  expect Speakers.hush.calls.size == 1
  wait(1m)
  expect tab.is_visible("Hear the choir") and tab.texts(css(".occupied")) == ["Home"]
}

test "nothing sounds until it's asked for, and then it's the song that the address names" {
  tab = open_tab("/?concert=3")
  expect Speakers.play.calls.is_empty()
  tab.click("Hear the choir")
  expect Speakers.play.calls.map(call => call.args.score) == [Score.of(Concert(3).song().phrases)]
}

test "a link plays the five songs of its number, whatever is answered" {
  set_time_limit(2m)
  tab = open_tab("/?concert=135")
  for position in 0..5 {
    hear_song(tab)
    expect last_score() == Score.of(song_of(135, position).phrases)
    tab.type(voice, "{-100 - 70 * position}")
    tab.click("This is home")
    if position < 4 { tab.click("Next song") }
  }
}

// This listener knows only what the speakers were given, and when.
test "a perfect ear finds every home note, and hears each step's key while the choir is on it" {
  set_time_limit(3m)
  tab = open_tab("/?concert={each(1, 4)}")
  for lift_count in 1..=5 {
    tab.click("Hear the choir")
    entries = Speakers.play.calls.last()?.args.score.entries else panic("the choir is singing")
    var keys_heard = List<Text>(), elapsed = 0ms
    for step in 0..=lift_count {
      // This is during the last syllable of that step's chorus.
      moment = 12100ms + 8160ms * step
      wait(moment - elapsed)
      elapsed = moment
      expect tab.count(css(".stair:nth-child({step + 1}).occupied")) == 1
      sounding = entries.filter(entry => entry.from < F64(moment.ms()) / 1000.0 < entry.to)
      keys_heard += sounding.map(entry => Text(pitch.name(entry.parts[0] / 100 % 12)))
    }

    wait(10s)
    first_note = entries.first()?.lead else panic("the lead opens the song")
    last_note = entries.last()?.lead else panic("the lead closes the song")
    tab.type(voice, "{first_note - last_note}")
    expect notes_held().last() == first_note
    tab.click("This is home")
    expect (tab.texts(css(".account"))[0]).ends_with("your note was exactly in tune.")
    expect tab.texts(css(".stair b")) == keys_heard
    tab.click(if lift_count < 5 { "Next song" } else { "See how you did" })
  }

  expect tab.is_visible("You found home in 5 of 5 songs.")
}

test "the chart follows the chords that are being sung" {
  tab = open_tab("/")
  tab.click("Hear the choir")
  expect tab.texts(css(".changes li")) == ["unison", "I", "IV/1", "I"]
  wait(4s)
  expect tab.texts(css(".now")) == ["IV/1"] and tab.texts(css(".sung")) == ["Home…", "this", "is"]
}

// These songs climb three, seven and one.
test "the amen reads the same whatever the climb" {
  (number, lifts) = each((16, 1), (135, 5), (40, 1))
  tab = open_after(number, any_answers(lifts - 1))
  tab.click("Hear the choir")
  wait(12s + 8160ms * lifts)
  for sung in ["?", "I"] {
    wait(1500ms)
    expect tab.texts(css("h2")) == ["Still got it?"]
    expect tab.texts(css(".advice")) == ["The amen leaves your note out."]
    expect tab.texts(css(".changes li")) == ["?", "I"] and tab.texts(css(".now")) == [sung]
  }
}

test "a double click moves on by just one screen, and every screen fits a small phone" {
  set_time_limit(3m)
  tab = open_after(3, any_answers(4))
  tab.resize(340, 700)
  tab.double_click("Hear the choir")
  expect tab.is_visible("This is home.") and not tab.overflows_horizontally(css("html"))
  wait(1m)
  tab.click("Hear the voice")
  expect not tab.overflows_horizontally(css("html"))
  tab.double_click("This is home")
  expect tab.is_visible("See how you did") and not tab.overflows_horizontally(css("html"))
  tab.double_click("See how you did")
  expect tab.is_visible("New concert") and not tab.overflows_horizontally(css("html"))
}

test "clicking about at random breaks nothing" {
  set_time_limit(3m)
  tab = open_tab(known_concert)
  hear_song(tab)
  tab.run_random_steps(40)
}
