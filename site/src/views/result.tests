import test_tabs { css, open_tab }
import ../helpers { FakeSpeakers, hear_song, known_concert, play_song }
import ../sound/speakers { Speakers }

with test_tabs, Speakers = FakeSpeakers {}

test "an answer reveals the keys, their lifts, and the pull" {
  tab = open_tab(known_concert)
  play_song(tab, -200)
  tab.click("Next song")
  play_song(tab, -200)
  expect tab.is_visible("Song 2 of 5 · 2 lifts") and tab.is_visible("Lift 1 stayed with you.")
  expect tab.is_visible("Home was F. Your note was 1 semitone sharp of home, closest to G♭.")
  expect tab.texts(css(".stair b")) == ["F", "G♭", "A♭"]
  expect tab.texts(css(".stair small")) == ["home", "+1", "+2"]
  expect tab.texts(css(".route")) == ["F + 1 + 2 semitones = A♭"]
  expect tab.texts(css(".pull strong")) == ["33%"]

  // Each line is level with the top of its step, and the bar is a third full.
  stairs = tab.bounding_boxes(css(".stair"))
  for i, line in [".mark.first", ".mark.yours", ".mark.last"] {
    expect (tab.bounding_box(css(line)).y - stairs[i].y).abs() < 1.0
  }

  filled = tab.bounding_box(css(".track div")).width / tab.bounding_box(css(".track")).width
  expect filled.to_fixed(2) == "0.33"
}

test "the next song's keys are hidden until it's answered" {
  tab = open_tab(known_concert)
  play_song(tab, -200)
  expect tab.count(css(".gauge")) == 1
  tab.click("Next song")
  expect tab.texts(css(".stair")) == ["Home", "?", "?"]
  hear_song(tab)
  expect tab.count(css(".gauge")) == 0
}

test "a lost answer has no pull" {
  tab = open_tab(known_concert)
  play_song(tab, 500)
  expect tab.texts(css(".pull strong")) == ["–"]
}
