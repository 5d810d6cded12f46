import random
import test_tabs { BrowserTab, css, open_tab, role, wait }
import ./concert { Concert, Number }
import ./helpers {
  FakeSpeakers, Screen, draw_screens, last_score, open_after, open_on, play_song, scroll_down,
}
import ./pitch { Pitch }
import ./sound/score { Score }
import ./sound/speakers { Speakers }

with test_tabs, Speakers = FakeSpeakers {}

const warning = "This link is damaged, so these may not be your friend's songs. Ask for it again."

fn warns(tab: BrowserTab) -> Bool { tab.count(role(:alert), showing: warning) == 1 }

test "a damaged link opens a concert and says so, until its song is started" {
  set_time_limit(2m)
  screen = Screen { width: 568, height: 320 }
  damaged = each("16.", "16)", "", "0", "100000", "-3", "x", "99999999999999999999")
  tab = open_on(screen, "/?concert={damaged}")
  for pause in [0s, 1m] {
    wait(pause)
    expect tab.is_visible("Song 1 of 5 · 1 lift")
    expect warns(tab) and screen.shows(tab, css("p", text: warning))
    expect tab.bounding_box(css("h1")).y >= tab.bounding_box(role(:alert)).height
  }

  tab.click("Hear the choir")
  expect not warns(tab) and tab.is_visible("This is home.")
  tab.click("Stop")
  expect not warns(tab)
}

test "an address that works says nothing" {
  tab = open_tab(
    each("/", "/?practice", "/?concert=16", "/?concert=99999", "/?concert=16&from=chat")
  )
  wait(2s)
  expect tab.is_visible("Hear the choir") and not warns(tab)
}

test "a damaged link opens the tab's own concert as it was, until a new one is started" {
  set_time_limit(2m)
  tab = open_tab("/")
  play_song(tab, 0)
  (answers, history) = (tab.stored(:session, "bookmark"), tab.stored(:local, "history"))
  tab.visit("/?concert=x")
  expect tab.is_visible("Song 2 of 5 · 2 lifts") and warns(tab)
  expect tab.stored(:session, "bookmark") == answers and tab.stored(:local, "history") == history

  for song in 2..=5 {
    play_song(tab, 0)
    tab.click(if song < 5 { "Next song" } else { "See how you did" })
  }

  tab.visit("/?concert=x")
  expect tab.is_visible("You found home in 0 of 5 songs.") and warns(tab)
  tab.click("New concert")
  expect tab.is_visible("Song 1 of 5 · 1 lift") and not warns(tab)
}

test "going into practice ends the warning" {
  tab = open_tab("/?concert=x")
  expect warns(tab)
  tab.click("Practice")
  expect not warns(tab)
}

test "going in and out of practice keeps a link's number, and nothing else of it" {
  tab = open_tab("/?concert=16&from=chat")
  tab.click("Practice")
  expect tab.address() == "/?concert=16&practice"
  tab.click("Back to the concert")
  expect tab.address() == "/?concert=16"
}

test "a reload brings the warning back, until practice has replaced the damaged number" {
  tab = open_tab("/?concert=x")
  tab.click("Hear the choir")
  tab.click("Stop")
  expect not warns(tab)
  tab.reload()
  expect warns(tab)
  tab.click("Practice")
  expect tab.address() == "/?practice"
  tab.reload()
  expect not warns(tab)
  tab.click("Back to the concert")
  expect tab.address() == "/"
}

test "a damaged link to practice says so, until a song is started or practice is left" {
  tab = open_tab("/?concert=x&practice")
  tab.type("Guide", "Off")
  expect tab.is_visible("Practice · 1 lift, Off") and warns(tab) and tab.address() == "/?practice"
  tab.click(each("Hear the choir", "Back to the concert"))
  expect not warns(tab)
}

// What a chat, a mail or a slip of the thumb can leave beside a link's number.
table Scrap  | text: Str {
  stop       | "."
  bracket    | ")"
  space      | "%20"
  unseen     | "%E2%80%8B"
  bad_escape | "%"
  minus      | "-"
  slash      | "/"
  query      | "?from=chat"
  fraction   | ".0"
  exponent   | "e1"
  too_many   | "100000000000000000000"
}

test "a link either plays its number's song and says nothing, or says that it's damaged" (
  before: Scrap?,
  number: Number,
  after: Scrap?,
) {
  tab = open_tab("/?concert={before?.text else ""}{number}{after?.text else ""}")
  is_whole = before is none and after is none
  expect warns(tab) == not is_whole
  tab.click("Hear the choir")
  if is_whole {
    expect last_score() == Score.of(Concert(number).song().phrases)
  }
}

test "on any screen, the warning is in view as the page opens, whatever it opens on" {
  set_time_limit(3m)
  (answers, query, seed): (List<Pitch>, Str, u8) =
    each(([], "", 0), ([6000], "", 4), ([0, 0, 0, 0, 0], "", 9), ([], "&practice", 9))
  tab = open_after(16, answers)
  var rng = random.new(seed)
  for screen in draw_screens(edit rng, 3) {
    tab.resize(screen.width, screen.height)
    tab.visit("/?concert=x{query}")
    expect warns(tab) and screen.shows(tab, css("p", text: warning))
  }
}

// A result is taller than the screen that its reload opens on.
test "the warning is in view after a reload, however far the page had been scrolled" {
  set_time_limit(2m)
  screen = Screen { width: 320, height: 568 }
  tab = open_on(screen, "/?concert=x")
  play_song(tab, 0)
  scroll_down(tab, 2000)
  wait(1s)
  tab.reload()
  for pause in [100ms, 2s] {
    wait(pause)
    expect warns(tab) and screen.shows(tab, css("p", text: warning))
  }
}
