import test_tabs { css, open_tab, wait }
import ../helpers {
  FakeSpeakers, any_answers, hear_song, known_concert, notes_held, open_after, play_song,
}
import ../sound/speakers { Speakers }

with test_tabs, Speakers = FakeSpeakers {}

test "an answer reveals the keys, their lifts, and the pull" {
  set_time_limit(2m)
  tab = open_tab(known_concert)
  play_song(tab, -200)
  tab.click("Next song")
  play_song(tab, -200)
  expect tab.is_visible("Song 2 of 5 · 2 lifts") and tab.is_visible("Lift 1 stayed with you.")
  expect tab.is_visible("Home was F. Your note was 1 semitone sharp of home, closest to G♭.")
  expect tab.texts(css(".stair b")) == ["F", "G♭", "A♭"]
  expect tab.texts(css(".stair small")) == ["home", "+1", "+2"]
  expect tab.texts(css(".route")) == ["F + 1 + 2 semitones = A♭"]
  expect tab.texts(css(".pull strong")) == ["33%"]

  // Each line is level with the top of its step, and the bar is a third full.
  stairs = tab.bounding_boxes(css(".stair"))
  for i, line in [".mark.first", ".mark.yours", ".mark.last"] {
    expect (tab.bounding_box(css(line)).y - stairs[i].y).abs() < 1.0
  }

  filled = tab.bounding_box(css(".track div")).width / tab.bounding_box(css(".track")).width
  expect filled.to_fixed(2) == "0.33"

  // The tide reaches the answer, and the choir stands on whichever step is pressed.
  expect (tab.bounding_box(css(".tide")).y - stairs[1].y).abs() < 1.0
  tab.click("Hear your note in G♭")
  choir = tab.bounding_box(css(".singers"))
  expect (choir.y + choir.height - stairs[1].y).abs() < 1.0
  expect stairs[1].x < choir.x and choir.x + choir.width < stairs[2].x
}

test "the next song's keys are hidden until it's answered" {
  tab = open_tab(known_concert)
  play_song(tab, -200)
  expect tab.count(css(".gauge")) == 1
  tab.click("Next song")
  expect tab.texts(css(".stair")) == ["Home", "?", "?"]
  hear_song(tab)
  expect tab.count(css(".gauge")) == 0
}

test "a lost answer has no pull" {
  tab = open_tab(known_concert)
  play_song(tab, 500)
  expect tab.texts(css(".pull strong")) == ["–"]
}

// The song climbs eleven semitones from A♭ to G, and the answer is halfway from G to the next A♭.
test "the headline and the pull agree about a note that's between the last key and home" {
  tab = open_after(1, any_answers(3))
  play_song(tab, each(-1150, 50))
  expect tab.is_visible("The last chorus got you.") and tab.texts(css(".pull strong")) == ["100%"]
  expect tab.is_visible("Your memory followed the choir all the way up to G.")
}

// The song climbs from C to E♭, and each pair of answers is one note, reached from either side.
test "a headline says where the answer is, whichever way the voice slid there" {
  set_time_limit(2m)
  (cents, headline, pull) = each(
    (700, "Just below the staircase.", "0%"),
    (-500, "Just below the staircase.", "0%"),
    (-1000, "Just above the staircase.", "100%"),
    (200, "Just above the staircase.", "100%"),
    (-300, "Right on the note.", "0%"),
    (900, "Right on the note.", "0%"),
  )

  tab = open_tab("/?concert=16")
  play_song(tab, cents)
  expect tab.texts(css("h2")) == [headline] and tab.texts(css(".pull strong")) == [pull]

  for _ in 0..4 {
    tab.click("Next song")
    play_song(tab, 0)
  }

  tab.click("See how you did")
  expect tab.texts(css(".songs li:first-child b")) == [headline, pull]
}

// The song is C + 1 semitone = D♭.
test "after a climb of one, the headline and the pull change at each of their edges" {
  (cents, headline, pull) = each(
    (-50, "The last chorus got you.", "50%"),
    (-60, "You found home.", "40%"),
    (-200, "Just next door.", "0%"),
    (-210, "Just below the staircase.", "0%"),
    (-300, "Just below the staircase.", "0%"),
    (-310, "You left the staircase.", "–"),
  )

  tab = open_tab("/?concert=40")
  play_song(tab, cents)
  expect tab.texts(css(".route")) == ["C + 1 semitone = D♭"]
  expect tab.texts(css("h2")) == [headline] and tab.texts(css(".pull strong")) == [pull]
}

test "the choir climbs the staircase again after an answer, and whenever it's asked to" {
  tab = open_tab(known_concert)
  play_song(tab, -100)
  for _ in 0..2 {
    expect tab.texts(css(".occupied b")) == ["G"]
    wait(5s)
    expect tab.texts(css(".occupied b")) == ["A"]
    tab.click("Replay the journey")
  }

  expect Speakers.play.calls.size == 4 and tab.count(css(".lyrics")) == 1
  wait(10s)
  expect tab.texts(css(".occupied b")) == ["G"] and tab.count(css(".lyrics")) == 0
}

test "the three notes can be compared, which stops the replay" {
  tab = open_tab(known_concert)
  play_song(tab, -130)
  for label in ["Home", "Yours", "Last key"] { tab.click(label) }
  expect notes_held().reversed()[..3] == [5700, 5570, 5500]
  expect tab.count(css(".lyrics")) == 0
}

test "pressing a step sings the answer over that key" {
  tab = open_tab(known_concert)
  play_song(tab, -130)
  tab.click("Yours")
  tab.click("Hear your note in A")
  entry = Speakers.play.calls[2].args.score.entries[0]
  expect entry.lead == 5570 and entry.parts[0] % 1200 == 900
  hushes = Speakers.hush.calls.size
  wait(3s)
  expect tab.texts(css(".occupied b")) == ["A"] and Speakers.hush.calls.size == hushes
}

test "going on during the replay leaves the choir silent on the first step" {
  tab = open_tab(known_concert)
  play_song(tab, 0)
  tab.click("Next song")
  wait(5s)
  expect tab.texts(css(".occupied")) == ["Home"] and tab.count(css(".lyrics")) == 0
}
