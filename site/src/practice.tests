import test_tabs { BrowserTab, css, open_tab, wait }
import ./helpers {
  FakeSpeakers, answer_with, bookmark_of, hear_song, humming, known_concert, last_score, open_after,
  open_on, phone, play_song, try_again, way_home,
}
import ./sound/speakers { Speakers }

with test_tabs, Speakers = FakeSpeakers {}

const back = "Back to the concert"

fn in_practice() -> BrowserTab {
  tab = open_tab(known_concert)
  tab.click("Practice")
  tab
}

fn choose(tab: BrowserTab, lifts: Str, guide: Str) {
  tab.type("Lifts", lifts)
  tab.type("Guide", guide)
}

fn shown(tab: BrowserTab) -> Text {
  (tab.texts(css(".eyebrow")) + tab.texts(css(".streak")) + tab.texts(css(".best"))).join(" | ")
}

// A find is "+" and a miss is "-".
fn give(tab: BrowserTab, answer: Char) {
  answer_with(tab, if answer == '+' { way_home() } else { 0 })
}

// Plays a song for each answer, and returns the standing on the first screen after them.
fn play(tab: BrowserTab, answers: Str) -> Text {
  for answer in answers.chars {
    hear_song(tab)
    give(tab, answer)
    promised = tab.texts(css(".next"))
    tab.click("Next song")
    expect promised == [(tab.texts(css(".eyebrow"))[0]).replace("Practice ·", "Next level:")]
  }

  shown(tab)
}

test "the level follows the answers, and the history has none of them" {
  set_time_limit(3m)
  tab = in_practice()
  expect shown(tab) == "Practice · 1 lift, Full | Streak: 0" and tab.count(css(".candles")) == 0
  expect play(tab, "++") == "Practice · 1 lift, Part | Streak: 0"
  expect play(tab, "++") == "Practice · 1 lift, Off | Streak: 0"
  expect play(tab, "++") == "Practice · 2 lifts, Part | Streak: 0 | Best with no guide: 1 lift"
  expect tab.texts(css(".stair")) == ["Home", "?", "?"]
  expect play(tab, "+-") == "Practice · 2 lifts, Full | Streak: 0 | Best with no guide: 1 lift"
  for _ in 0..2 {
    expect play(tab, "-") == "Practice · 1 lift, Full | Streak: 0 | Best with no guide: 1 lift"
  }

  expect tab.stored(:local, "history") is none and tab.stored(:session, "bookmark") is none
}

test "a chosen level clears the streak, and a reload keeps the level, the streak and the best" {
  set_time_limit(3m)
  best = "Best with no guide: 5 lifts"
  tab = in_practice()
  choose(tab, "5 lifts", "Off")
  expect tab.count(css(".stair")) == 6
  expect play(tab, "++") == "Practice · 5 lifts, Off | Streak: 0 | {best}"
  expect play(tab, "-") == "Practice · 5 lifts, Part | Streak: 0 | {best}"
  expect play(tab, "+") == "Practice · 5 lifts, Part | Streak: 1 | {best}"
  tab.type("Lifts", "3 lifts")
  expect play(tab, "+") == "Practice · 3 lifts, Part | Streak: 1 | {best}"
  tab.reload()
  expect shown(tab) == "Practice · 3 lifts, Part | Streak: 1 | {best}"
  expect tab.is_focused("Hear the choir")
    and tab.value("Lifts") == "3"
    and tab.value("Guide") == "part"
  expect play(tab, "+") == "Practice · 3 lifts, Off | Streak: 0 | {best}"
}

test "the history decides the level at the first visit, and only then" {
  tab = open_tab(known_concert)
  tallies = `[1,{"songs":4,"found":3}],[2,{"songs":4,"found":2}],[3,{"songs":4,"found":1}]`
  tab.store(:local, "history", `{"by_lifts":[` + tallies + `]}`)
  tab.click("Practice")
  expect shown(tab) == "Practice · 3 lifts, Full | Streak: 0" and tab.count(css(".stair")) == 4
  tab.store(:local, "history", none)
  tab.reload()
  expect shown(tab) == "Practice · 3 lifts, Full | Streak: 0"
}

test "a concert's answers and tries leave practice where it was" {
  tab = in_practice()
  expect play(tab, "+") == "Practice · 1 lift, Full | Streak: 1"
  tab.click(back)
  play_song(tab, 0)
  helpers.play_try(tab, -200)
  expect not tab.is_visible(back) and tab.count(css(".next")) == 0
  tab.click("Next song")
  tab.click("Practice")
  expect shown(tab) == "Practice · 1 lift, Full | Streak: 1"
}

// The first chorus begins at 6.32 seconds, and the fourth at 30.8.
test "Part hums until the last chorus, and the page shows it for just that time" {
  tab = in_practice()
  choose(tab, "3 lifts", "Part")
  tab.click("Hear the choir")
  hum = last_score().hum() else panic("the guide is on")
  expect (hum.from, hum.to) == (6.32, 30.8) and hum.pitch == last_score().entries[0].lead
  always(() => not tab.is_visible(humming), () => wait(6300ms))
  wait(50ms)
  always(() => tab.is_visible(humming), () => wait(24430ms))
  wait(50ms)
  expect tab.is_visible("Lift 3 of 3")
  always(() => not tab.is_visible(humming), () => wait(15s))
}

test "Off never hums, and the tries after its miss move nothing" {
  set_time_limit(2m)
  tab = in_practice()
  choose(tab, "3 lifts", "Off")
  always(() => not tab.is_visible(humming), () => hear_song(tab))
  sung = last_score()
  expect sung.hum() is none
  give(tab, '-')
  for answer in "-+".chars {
    expect shown(tab) == "Practice · 3 lifts, Part | Streak: 0"
    tab.click(try_again)
    expect last_score().entries.map(it => it.parts) == sung.entries.map(it => it.parts)
    expect last_score().hum()?.to == 36.92
    wait(1m)
    give(tab, answer)
    expect tab.is_visible("Not counted")
      and tab.texts(css(".next")) == ["Next level: 3 lifts, Part"]
  }

  expect not tab.is_visible(try_again) and tab.is_visible(back)
  tab.click("Next song")
  expect shown(tab) == "Practice · 3 lifts, Part | Streak: 0"
}

test "stopping keeps the song, and a new level or a reload doesn't" {
  tab = in_practice()
  tab.click("Hear the choir")
  first = last_score()
  tab.click("Stop")
  hear_song(tab)
  tab.click("Lost it? Start this song again")
  tab.click("Hear the choir")
  expect last_score() == first
  tab.click("Stop")
  if each(true, false) { tab.type("Guide", "Part") } else { tab.reload() }
  tab.click("Hear the choir")
  expect last_score().entries[0].lead != first.entries[0].lead
}

test "the concert is where it was left, even after a reload" {
  set_time_limit(3m)
  tab = open_tab("/?concert=16")
  for cents in [-300, 0] {
    play_song(tab, cents)
    tab.click("Next song")
  }

  (left, history) = (tab.screen(), tab.stored(:local, "history"))
  tab.click("Practice")
  _ = play(tab, "+-+")
  tab.reload()
  tab.click(back)
  expect tab.screen() == left and tab.stored(:local, "history") == history
  expect tab.is_visible("Song 3 of 5 · 3 lifts") and tab.count(css(".candles .flame")) == 1
  expect tab.address() == "/?concert=16" and tab.is_focused("Hear the choir")
  play_song(tab, 0)
  expect tab.texts(css(".route")) == ["C + 2 + 3 + 1 semitones = G♭"]
}

test "a concert with no link and no answers is still there after a reload in practice" {
  tab = open_tab("/")
  tab.click("Hear the choir")
  left = last_score()
  tab.click("Stop")
  tab.click("Practice")
  tab.reload()
  tab.click(back)
  tab.reload()
  tab.click("Hear the choir")
  expect last_score() == left and tab.address() == "/"
}

test "the finale leads to practice, and a result leads back to it in silence" {
  tab = open_after(3, [5500, 5300, 6000, 6000, 6000])
  tab.click("Practice")
  if each(true, false) { tab.reload() }
  play_song(tab, 0)
  expect tab.is_visible("Next song")
  hushes = Speakers.hush.calls.size
  tab.click(back)
  expect tab.is_visible("You found home in 2 of 5 songs.") and Speakers.hush.calls.size > hushes
}

test "a friend's link opens its concert, in a tab that was in practice" {
  tab = in_practice()
  tab.visit("/?concert=4")
  expect tab.is_visible("Song 1 of 5 · 1 lift")
}

test "practice goes on if what's saved is damaged, and there's no room to save more" {
  tab = open_tab(known_concert)
  tab.store(:local, "standing", `{"level":{"lifts":6,"guide":"off"},"streak":2}`)
  tab.set_storage_full(true)
  tab.click("Practice")
  expect shown(tab) == "Practice · 1 lift, Full | Streak: 0"
  choose(tab, "2 lifts", "Off")
  expect play(tab, "++") == "Practice · 3 lifts, Part | Streak: 0 | Best with no guide: 2 lifts"
}

test "a first screen follows the level that another tab chooses" {
  (tab, other) = (in_practice(), in_practice())
  choose(other, "4 lifts", "Off")
  expect shown(tab) == "Practice · 4 lifts, Off | Streak: 0" and tab.count(css(".stair")) == 5
  expect play(tab, "+") == "Practice · 4 lifts, Off | Streak: 1"
  expect play(other, "+") == "Practice · 5 lifts, Part | Streak: 0 | Best with no guide: 4 lifts"
  expect shown(tab) == shown(other) and tab.count(css(".stair")) == 6
}

test "an answer that comes after another tab's change wins, but the best doesn't fall" {
  set_time_limit(2m)
  best = "Best with no guide: 5 lifts"
  (tab, other) = (in_practice(), in_practice())
  choose(tab, "2 lifts", "Off")
  hear_song(tab)
  home = way_home()
  choose(other, "5 lifts", "Off")
  expect play(other, "+++") == "Practice · 5 lifts, Off | Streak: 1 | {best}"
  expect shown(tab) == "Practice · 2 lifts, Off | Streak: 0 | {best}"
  answer_with(tab, home)
  expect shown(other) == "Practice · 2 lifts, Off | Streak: 1 | {best}"
  expect play(other, "+") == "Practice · 3 lifts, Part | Streak: 0 | {best}"
  expect tab.texts(css(".next")) == ["Next level: 3 lifts, Part"]
}

test "a tab that hasn't heard of another's best doesn't lower it" {
  tab = in_practice()
  hear_song(tab)
  tab.store(:local, "standing", `{"level":{"lifts":5,"guide":"off"},"best":5}`, is_heard: false)
  give(tab, '-')
  tab.reload()
  expect shown(tab) == "Practice · 1 lift, Full | Streak: 0 | Best with no guide: 5 lifts"
}

test "no two songs running have the same home, from one tab or the other" {
  set_time_limit(3m)
  tabs = [in_practice(), in_practice()]
  var before: Pitch? = none
  for turn in 0..60 {
    tab = tabs[turn % 2]
    tab.click("Hear the choir")
    expect last_score().entries[0].lead != before
    before = last_score().entries[0].lead
    tab.reload()
  }
}

fn tab_to(tab: BrowserTab, label: Str) {
  for _ in 0..12 {
    if tab.is_focused(label) { return }
    tab.press("tab")
  }

  expect tab.is_focused(label)
}

fn press_by_keys(tab: BrowserTab, label: Str) {
  tab_to(tab, label)
  tab.press("enter")
}

test "practice and its tries can be played by keyboard" {
  set_time_limit(3m)
  tab = open_tab(known_concert)
  press_by_keys(tab, "Practice")
  expect tab.is_focused("Hear the choir")
  for field in ["Guide", "Lifts"] {
    tab.press("shift+tab")
    tab.press("down")
    expect tab.is_focused(field)
  }

  expect shown(tab) == "Practice · 2 lifts, Part | Streak: 0"
  for start in ["Hear the choir", try_again] {
    press_by_keys(tab, start)
    wait(35s)
    for key in ["space", "enter"] { tab.press(key) }
    expect tab.is_focused(css("h2", text: "The last chorus got you."))
  }

  press_by_keys(tab, back)
  expect tab.is_visible("Song 1 of 5 · 1 lift") and tab.is_focused("Hear the choir")
}

test "on a phone, the ways to start, in and out all show without scrolling" {
  set_time_limit(3m)
  tab = open_on(phone, known_concert)
  tab.store(:local, "standing", `{"level":{"lifts":5,"guide":"part"},"best":5}`)
  for answered in [5, 1, 0] {
    tab.store(:session, "bookmark", bookmark_of(3, List.filled(answered, Pitch(0))))
    tab.visit(known_concert)
    expect phone.shows(tab, "Practice") and phone.shows(tab, css("h1"))
    expect phone.shows(tab, if answered == 5 { "New concert" } else { "Hear the choir" })
    expect not tab.overflows_horizontally(css("html"))
  }

  tab.double_click("Practice")
  expect phone.shows(tab, "Hear the choir") and phone.shows(tab, back)
  expect not tab.overflows_horizontally(css("html"))
  tab.resize(340, 700)
  expect not tab.overflows_horizontally(css("html"))
}

test "clicking about in practice breaks nothing" {
  set_time_limit(3m)
  tab = in_practice()
  play_song(tab, 0)
  tab.run_random_steps(40)
}
