import test_tabs { BrowserTab, css, open_tab }
import ../helpers { FakeSpeakers, known_concert, open_after, play_song }
import ../sound/speakers { Speakers }

with test_tabs, Speakers = FakeSpeakers {}

// The answers are 0, 300, 800, 20 and 400 cents above home.
fn finished_concert() -> BrowserTab {
  tab = open_tab(known_concert)
  for cents in [-200, 0, 400, 420] {
    play_song(tab, cents)
    tab.click("Next song")
  }

  play_song(tab, -400)
  tab.click("See how you did")
  tab
}

test "the finale lists every song, and adds them up" {
  tab = finished_concert()
  expect tab.texts(css(".songs li")) == [
    "Right on the note. G + 2 semitones = A 0% pull",
    "The last chorus got you. F + 1 + 2 semitones = A♭ 100% pull",
    "You left the staircase. B + 1 + 1 + 2 semitones = E♭ – pull",
    "You found home. A + 1 + 3 + 2 + 2 semitones = F 3% pull",
    "Lift 3 stayed with you. A♭ + 2 + 1 + 1 + 1 + 3 semitones = E 50% pull",
  ]
  expect tab.is_visible("You found home in 2 of 5 songs.")
  expect tab.texts(css("dd")) == ["38%", "2.2 semitones"]
  flames = [1, 2, 3, 4, 5].map(song => tab.count(css(".candles > :nth-child({song}) .flame")))
  expect flames == [1, 0, 0, 1, 0]
  expect tab.attribute(css(".songs li:last-child path"), "d") == "M0 -39 h99"
}

// The songs climb 3, 5, 4, 7 and 7 semitones, so each answer is 250 cents flat of home.
test "a concert whose answers are all off the staircase has no average pull" {
  tab = open_tab("/?concert=135")
  for i, cents in [650, 450, 550, 250, 250] {
    play_song(tab, cents)
    expect tab.texts(css("h2")) == ["You left the staircase."]
    expect tab.has_text(css(".account"), "Your note was 2.5 semitones flat of home")
    tab.click(if i < 4 { "Next song" } else { "See how you did" })
  }

  expect tab.is_visible("You found home in 0 of 5 songs.")
  expect tab.texts(css(".songs .pull b")) == ["–", "–", "–", "–", "–"]
  expect tab.texts(css("dd")) == ["–", "2.5 semitones"]
}

test "on a small phone, each row's words are whole, and within that row" {
  set_time_limit(2m)
  (width, height) = each((667, 375), (740, 360), (320, 568))
  tab = open_after(16, [6300, 6000, 6600, 6000, 6900])
  tab.resize(width, height)
  expect tab.texts(css(".songs li")) == [
    "The last chorus got you. C + 3 semitones = E♭ 100% pull",
    "Lift 1 stayed with you. A + 3 + 1 semitones = D♭ 75% pull",
    "The last chorus got you. C + 2 + 3 + 1 semitones = G♭ 100% pull",
    "Lift 2 stayed with you. A + 1 + 2 + 1 + 2 semitones = E♭ 50% pull",
    "The last chorus got you. C + 2 + 2 + 2 + 1 + 2 semitones = A 100% pull",
  ]

  list = tab.bounding_box(css(".songs"))
  for i, row in tab.bounding_boxes(css(".songs li")) {
    expect row.y + row.height <= list.y + list.height + 0.5
    for words in tab.bounding_boxes(css(".songs li:nth-child({i + 1}) :is(b, small)")) {
      expect row.y <= words.y and words.y + words.height <= row.y + row.height
    }
  }

  expect not tab.overflows_horizontally(css("html, .songs, .songs li"))
}

test "a challenge links to the same concert" {
  tab = finished_concert()
  tab.click("Challenge a friend")
  copied = tab.copied() else ""
  expect copied.starts_with("I remembered the first key in 2 of 5 songs. Can you? http")
  expect copied.ends_with(known_concert)
}

test "a new concert starts afresh, and drops the old one's address" {
  tab = finished_concert()
  tab.click("New concert")
  expect tab.is_visible("Song 1 of 5 · 1 lift") and tab.count(css(".candles .flame")) == 0
  expect tab.address() == "/"
  tab.reload()
  expect tab.is_visible("Song 1 of 5 · 1 lift")
}

test "the history counts each answer once, from every tab and across a reload" {
  other = open_tab(known_concert)
  tab = finished_concert()
  play_song(other, 0)
  tab.reload()
  expect tab.is_visible("You found home in 2 of 5 songs.")
  expect tab.texts(css(".history li"))
    == ["1 of 2 1 lift", "0 of 1 2 lifts", "0 of 1 3 lifts", "1 of 1 4 lifts", "0 of 1 5 lifts"]
  expect (tab.attribute(css(".history li:first-child .bar div"), "style") else "").contains("50%")
}
