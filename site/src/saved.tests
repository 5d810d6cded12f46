import test_tabs { css, open_tab }
import ./helpers { FakeSpeakers, known_concert, play_song }
import ./sound/speakers { Speakers }

with test_tabs, Speakers = FakeSpeakers {}

test "a reload carries on with the same concert's next song" {
  tab = open_tab(known_concert)
  play_song(tab, -200)
  tab.visit(each("/", known_concert))
  expect tab.is_visible("Song 2 of 5 · 2 lifts") and tab.count(css(".candles .flame")) == 1
  play_song(tab, 0)
  expect tab.texts(css(".route")) == ["F + 1 + 2 semitones = A♭"]
}

test "a link to another concert doesn't inherit the answers" {
  tab = open_tab(known_concert)
  play_song(tab, -200)
  tab.visit("/?concert=4")
  expect tab.is_visible("Song 1 of 5 · 1 lift")
}

test "the game goes on if what's saved is damaged, and there's no room to save more" {
  tab = open_tab(known_concert)
  tab.store(:session, "bookmark", `{"number":3,"answers":[-5]}`)
  tab.store(:local, "history", "[")
  tab.reload()
  tab.set_storage_full(true)
  play_song(tab, -200)
  expect tab.is_visible("Right on the note.")
}
