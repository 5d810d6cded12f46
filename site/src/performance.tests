import random
import test_tabs { BrowserTab, becomes_true, css, open_tab, wait }
import ./helpers {
  Screen, answer_with, draw_screens, humming, known_concert, last_score, open_on, play_song,
  play_try, scroll_down, try_again, voice,
}
import ./pitch { Pitch }
import ./sound/score { HeldChord }

const stall = 7s
const waiting = "Waiting for sound…"

const refusal =
  "This browser can't play the choir's sound. Try again, or open this page in another browser."

// A moment in the first song, which ends at 25.19 seconds.
type Hundredths = Int where 0 <= it < 2519

// A score is held up once it has got as far as `stall_at`. The scores that are numbered in
// `refused`, from 1, go silent at `refuse_at`.
data TroubledSpeakers {
  stall_at: Duration = 1h,
  stall_for: Duration = stall,
  refused: List<Int> = [],
  refuse_at: Duration = 0s,
  scores: Int = 0,
}

TroubledSpeakers is Speakers {
  fn play(edit self, _score: Score) { @scores += 1 }

  fn progress(self, elapsed: Duration) -> Duration? {
    if @refused.has(@scores) and elapsed >= @refuse_at { return none }
    elapsed - (elapsed - @stall_at).clamp(0s, @stall_for)
  }

  fn hold(self, _pitch: Pitch) {}
  fn accompany(self, _chord: HeldChord?) {}
  fn hush(self) {}
}

with test_tabs

fn announced(tab: BrowserTab) -> List<Text> { tab.texts(css(".stage [role=status] p")) }

// These are the first song's start, its turn, and a moment before it ends at 25.19 seconds.
test "wherever a song is held up, it ends before the answer is asked for"
    with Speakers = TroubledSpeakers { stall_at: each(0s, 13s, 25180ms) } {
  tab = open_tab(known_concert)
  tab.click("Hear the choir")
  wait(25100ms + stall)
  expect tab.is_visible("Still got it?") and Speakers.hush.calls.is_empty()
  wait(200ms)
  expect tab.is_visible("Where was home?")
}

test "wherever the sound is refused, the page says so, and asks and records nothing"
    with Speakers = TroubledSpeakers { refused: [1], refuse_at: each(0s, 50ms, 15s, 25190ms) } {
  tab = open_tab("/?concert=16")
  expect announced(tab) == []
  tab.click("Hear the choir")
  wait(30s)
  expect announced(tab) == [refusal] and tab.is_focused("Hear the choir")
  expect tab.is_visible("Song 1 of 5 · 1 lift") and tab.texts(css(".occupied")) == ["Home"]
  expect not tab.is_visible(voice) and tab.count(css(".lyrics")) == 0
  expect tab.stored(:local, "history") is none and tab.stored(:session, "bookmark") is none
}

test "each press tries again, and the first that works plays the whole song"
    with Speakers = TroubledSpeakers { refused: [1, 2] } {
  tab = open_tab(known_concert)
  for _ in 0..2 {
    tab.click("Hear the choir")
    expect announced(tab) == [refusal] and tab.is_visible("Can you hold on to one note?")
  }

  tab.click("Hear the choir")
  expect announced(tab) == [] and tab.is_visible("This is home.")
  wait(25s)
  expect tab.is_visible("Still got it?")
  wait(1s)
  expect tab.is_visible("Where was home?") and tab.is_visible(voice)
  tab.click("Lost it? Start this song again")
  expect announced(tab) == []
}

test "a press ends a damaged link's warning, even if the sound is refused at once"
    with Speakers = TroubledSpeakers { refused: [1] } {
  tab = open_tab("/?concert=x")
  expect tab.count(css("#damaged-link")) == 1
  tab.click("Hear the choir")
  expect tab.count(css("#damaged-link")) == 0 and announced(tab) == [refusal]
}

test "a replay that can't be played leaves the result as it is"
    with Speakers = TroubledSpeakers { refused: [2] } {
  tab = open_tab(known_concert)
  play_song(tab, -200)
  expect tab.is_visible("Right on the note.") and tab.count(css(".lyrics")) == 0
  expect tab.stored(:local, "history") is not none
  tab.click("Next song")
  expect announced(tab) == []
}

test "a replay that's held up waits for the sound, and says nothing"
    with Speakers = TroubledSpeakers { stall_at: 0s, stall_for: 5s } {
  tab = open_tab("/?concert=16")
  play_song(tab, 0)
  always(() => is_quietly_on(tab, "C"), () => wait(5s))
  expect becomes_true(5s, () => is_quietly_on(tab, "E♭"))
}

fn is_quietly_on(tab: BrowserTab, key: Str) -> Bool {
  tab.texts(css(".occupied b")) == [key]
    and tab.texts(css("h2")) == ["The last chorus got you."]
    and announced(tab) == []
}

test "a song that's held up in its first chorus says that it's waiting"
    with Speakers = TroubledSpeakers { stall_at: 8s } {
  tab = open_tab(known_concert)
  tab.click("Hear the choir")
  wait(8s + 2s)
  expect announced(tab) == []
  wait(2s)
  expect announced(tab) == [waiting] and tab.is_visible("Stop")
  wait(3500ms)
  expect announced(tab) == [] and tab.is_visible("The first key")
  always(() => announced(tab) == [], () => wait(16500ms))
  expect tab.is_visible("Still got it?")
  wait(300ms)
  expect tab.is_visible("Where was home?")
}

test "wherever a song stands still, it says so from three seconds on, until it moves" (
  hundredths: Hundredths,
) with Speakers = TroubledSpeakers { stall_at: 10ms * hundredths } {
  tab = open_tab(known_concert)
  tab.click("Hear the choir")
  wait(10ms * hundredths + 2990ms)
  expect announced(tab) == []
  for pause in [610ms, 3390ms] {
    wait(pause)
    expect announced(tab) == [waiting] and tab.is_visible("Stop")
  }

  wait(300ms)
  expect announced(tab) == []
}

test "Stop ends the wait, and the next press has its own three seconds"
    with Speakers = TroubledSpeakers { stall_at: 0s } {
  tab = open_tab(known_concert)
  for _ in 0..2 {
    tab.click("Hear the choir")
    wait(2s)
    expect announced(tab) == []
    wait(2s)
    expect announced(tab) == [waiting]
    tab.click("Stop")
    expect announced(tab) == [] and tab.is_visible("Hear the choir")
  }
}

test "a song that's never held up never says that it's waiting"
    with Speakers = TroubledSpeakers {} {
  tab = open_tab(known_concert)
  tab.click("Hear the choir")
  always(() => announced(tab) == [], () => wait(30s))
  expect tab.is_visible("Where was home?")
}

test "on a small screen, the refusal is in view after each press, and stays"
    with Speakers = TroubledSpeakers { refused: [1, 2] } {
  set_time_limit(2m)
  (width, height) = each((640, 360), (568, 320), (740, 360), (320, 568), (340, 700))
  screen = Screen { width, height }
  tab = open_on(screen, each("/?concert=16", known_concert, "/?practice"))
  for _ in 0..2 {
    scroll_down(tab, 1000)
    tab.click("Hear the choir")
    for pause in [0s, 4s] {
      wait(pause)
      expect announced(tab) == [refusal] and screen.shows(tab, css(".notice p"))
    }
  }
}

test "on a small screen, the wait is in view until the sound moves on, even after a refusal"
    with Speakers = TroubledSpeakers {
      stall_at: 0s,
      refused: if each(false, true) { [1] } else { [] },
    } {
  set_time_limit(2m)
  (width, height, number) = each((640, 360, 16), (568, 320, 16), (340, 700, 3))
  screen = Screen { width, height }
  tab = open_on(screen, "/?concert={number}")
  tab.click("Hear the choir")
  if announced(tab) == [refusal] { tab.click("Hear the choir") }
  wait(4s)
  expect announced(tab) == [waiting] and screen.shows(tab, css(".notice p"))
  wait(4s)
  expect announced(tab) == []
}

type Start = concert | practice | further_try
type Trouble = refused_at_once | refused_later | held_up

fn troubled(trouble: Trouble) -> TroubledSpeakers {
  // The first song and its replay are played, so that a further try is offered.
  refused = List.filled_by(20, i => i + 3)
  match trouble {
    :refused_at_once => TroubledSpeakers { refused }
    :refused_later => TroubledSpeakers { refused, refuse_at: 1s }
    :held_up => TroubledSpeakers { stall_at: 0s }
  }
}

test "on any screen, wherever it's scrolled to, a message is in view when it appears"
    with Speakers = troubled(each(Trouble.refused_at_once, :refused_later, :held_up)) {
  set_time_limit(3m)
  start = each(Start.concert, :practice, :further_try)
  tab = open_tab("/?concert=16")
  play_song(tab, 0)
  if start != :further_try { tab.click("Next song") }
  if start == :practice { tab.click("Practice") }
  var rng = random.new(Int(start))
  for screen in draw_screens(edit rng, 4) {
    tab.resize(screen.width, screen.height)
    scroll_down(tab, rng.below(800))
    tab.click(if start == :further_try { try_again } else { "Hear the choir" })
    if announced(tab).is_empty() { scroll_down(tab, rng.below(800)) }
    expect becomes_true(4s, () => not announced(tab).is_empty())
    expect screen.shows(tab, css(".notice p"))
    if tab.is_visible("Stop") { tab.click("Stop") }
  }
}

// The song and its replay are the first two scores, and a try and its replay are the next two.
test "a try that can't be played goes back to the first answer's result, and says why"
    with Speakers = TroubledSpeakers { refused: [5, 6], refuse_at: each(0s, 15s) } {
  tab = open_tab("/?concert=16")
  play_song(tab, -100)
  play_try(tab, 0)
  for _ in 0..2 {
    tab.click(try_again)
    wait(30s)
    expect announced(tab) == [refusal] and tab.is_visible("Caught between keys.")
    expect not tab.is_visible("Not counted") and not tab.is_visible(humming)
  }

  tab.click(try_again)
  expect announced(tab) == []
  wait(30s)
  answer_with(tab, -300)
  expect announced(tab) == [] and tab.is_visible("Not counted")
}

test "a failed try's message is on a phone's screen, until something else is played"
    with Speakers = TroubledSpeakers { refused: [3] } {
  set_time_limit(2m)
  screen = Screen { width: 340, height: 600 }
  tab = open_on(screen, "/?concert=16")
  play_song(tab, -100)
  tab.click(try_again)
  wait(1s)
  expect announced(tab) == [refusal] and screen.shows(tab, css(".notice p"))
  tab.click(each("Replay the journey", "Next song"))
  expect announced(tab) == []
}

test "the guide isn't shown humming while a try is held up"
    with Speakers = TroubledSpeakers { stall_at: 8s } {
  tab = open_tab(known_concert)
  play_song(tab, 0)
  tab.click(try_again)
  wait(12s)
  expect announced(tab) == [waiting] and not tab.is_visible(humming)
  wait(4s)
  expect announced(tab) == [] and tab.is_visible(humming)
}

test "a practice song that's held up or refused says so, and keeps its song and its level"
    with Speakers = TroubledSpeakers { stall_at: 0s, refused: [1] } {
  tab = open_tab(known_concert)
  tab.click("Practice")
  tab.type("Guide", "Off")
  tab.click("Hear the choir")
  refused = last_score()
  expect announced(tab) == [refusal] and tab.is_visible("Practice · 1 lift, Off")
  tab.click("Hear the choir")
  wait(4s)
  expect announced(tab) == [waiting] and last_score() == refused
}

test "practice songs that couldn't be played don't let the last one heard come round again"
    with Speakers = TroubledSpeakers { refused: List.filled_by(40, i => i + 2) } {
  set_time_limit(2m)
  tab = open_tab(known_concert)
  tab.click("Practice")
  tab.click("Hear the choir")
  heard = last_score().entries[0].lead
  wait(1s)
  tab.click("Stop")
  for turn in 0..40 {
    tab.type("Guide", ["Off", "Part"][turn % 2])
    tab.click("Hear the choir")
    expect announced(tab) == [refusal] and last_score().entries[0].lead != heard
  }
}
