import test_tabs { BrowserTab, css, open_tab, wait }
import ./helpers {
  FakeSpeakers, answer_with, humming, last_score, play_song, play_try, scores_played, try_again,
}
import ./sound/score { Entry, Hum }
import ./sound/speakers { Speakers }

with test_tabs, Speakers = FakeSpeakers {}

// The song is C + 3 = E♭, and the answer is D.
fn missed_song() -> BrowserTab {
  tab = open_tab("/?concert=16")
  play_song(tab, -100)
  tab
}

test "a try that finds home isn't counted in the candles, the history or the finale" {
  set_time_limit(2m)
  tab = missed_song()
  expect tab.is_visible("Caught between keys.") and tab.texts(css(".pull strong")) == ["67%"]
  expect not tab.is_visible("Not counted")
  play_try(tab, -300)
  expect tab.is_visible("Right on the note.") and tab.is_visible("Not counted")
  expect not tab.is_visible(try_again) and tab.count(css(".candles .flame")) == 0
  tab.click("Next song")
  expect tab.is_visible("Song 2 of 5 · 2 lifts")
  for song in 2..=5 {
    play_song(tab, 0)
    expect not tab.is_visible("Not counted")
    if song < 5 { tab.click("Next song") }
  }

  play_try(tab, 100)
  tab.click("See how you did")
  expect tab.is_visible("You found home in 0 of 5 songs.")
  expect tab.texts(css(".history li"))[0] == "0 of 1 1 lift"
  expect tab.texts(css(".songs .pull b")) == ["67%", "100%", "100%", "100%", "100%"]
}

test "a song that's found offers no other try" {
  tab = open_tab("/?concert=16")
  play_song(tab, -300)
  expect tab.is_visible("Right on the note.") and not tab.is_visible(try_again)
}

test "a try is the same song with the guide, and its replay has none" {
  tab = open_tab("/?concert=40")
  play_song(tab, 0)
  play_try(tab, 0)
  [first, first_replay, tried, replayed] = scores_played() else panic("four were played")
  expect tried.entries.map(entry => Entry { ..entry, guide: none }) == first.entries
  expect tried.hum() == Hum { pitch: 6000, from: 6.32, to: 20.6 }
  expect first.hum() is none and replayed.hum() is none and replayed == first_replay
}

test "a try hides the keys, and shows the guide from the first chorus until the amen" {
  tab = missed_song()
  tab.click(try_again)
  expect tab.texts(css(".stair")) == ["Home", "?"] and tab.count(css(".gauge")) == 0
  always(() => not tab.is_visible(humming), () => wait(6300ms))
  wait(50ms)
  always(() => tab.is_visible(humming), () => wait(14230ms))
  wait(50ms)
  always(() => not tab.is_visible(humming), () => wait(5s))
  expect tab.is_visible("Where was home?") and tab.texts(css(".stair b")) == ["Home", "?"]
}

test "a missed try has its own result, and offers another" {
  tab = missed_song()
  play_try(tab, 0)
  expect tab.is_visible("The last chorus got you.") and tab.is_visible("Not counted")
  tab.click("Hear your note in C")
  expect last_score().entries[0].lead == 6300 and tab.is_visible(try_again)
}

test "stopping a try goes back to the first answer's result" {
  tab = missed_song()
  if each(false, true) { play_try(tab, 0) }
  tab.click(try_again)
  wait(10s)
  tab.click("Stop")
  wait(1m)
  expect tab.is_focused(css("h2", text: "Caught between keys."))
  expect tab.texts(css(".stair b")) == ["C", "E♭"]
  expect not tab.is_visible("Not counted") and not tab.is_visible(humming)
}

test "a try that's started again is still a try" {
  tab = missed_song()
  tab.click(try_again)
  wait(1m)
  tab.click("Lost it? Start this song again")
  expect tab.is_visible("This is home.") and last_score().hum() is not none
  wait(1m)
  answer_with(tab, -300)
  expect tab.is_visible("Not counted") and tab.count(css(".candles .flame")) == 0
}

test "a note that was being compared doesn't cut off a try" {
  tab = missed_song()
  tab.click("Home")
  tab.click(try_again)
  hushes = Speakers.hush.calls.size
  wait(20s)
  expect Speakers.hush.calls.size == hushes
}
