import random
import test_tabs { BrowserTab, css, open_tab, wait }
import ../helpers {
  FakeSpeakers, Screen, draw_screens, last_score, notes_held, open_on, play_song, scroll_down,
  try_again,
}
import ../sound/speakers { Speakers }

with test_tabs, Speakers = FakeSpeakers {}

const replay = "Replay the journey"

fn shows_choir(screen: Screen, tab: BrowserTab) -> Bool {
  screen.shows(tab, css(".stage")) and screen.shows(tab, css("h2"))
}

fn page_top(tab: BrowserTab) -> F64 { tab.bounding_box(css(".page")).y }

test "on a phone, the stage and the heading are in view as a song and its replays begin" {
  set_time_limit(2m)
  (width, height) = each((320, 568), (390, 664), (640, 360), (568, 320))
  screen = Screen { width, height }
  tab = open_on(screen, "/?concert=16")
  scroll_down(tab, 1000)
  tab.click("Hear the choir")
  expect tab.is_visible("This is home.") and shows_choir(screen, tab)

  wait(30s)
  tab.click("Hear the voice")
  tab.click("This is home")
  expect tab.is_visible("The last chorus got you.") and shows_choir(screen, tab)

  scroll_down(tab, 1000)
  tab.click(replay)
  expect shows_choir(screen, tab)

  scroll_down(tab, 200)
  put_at = page_top(tab)
  wait(10s)
  expect not shows_choir(screen, tab) and page_top(tab) == put_at
}

test "on a desktop, none of those presses scrolls the page" {
  set_time_limit(2m)
  tab = open_on(Screen { width: 1280, height: 800 }, "/?concert=16")
  for press in ["Hear the choir", "Hear the voice", "This is home", replay] {
    tab.click(press)
    expect page_top(tab) == 0.0
    if press == "Hear the choir" { wait(30s) }
  }
}

test "pressing a note or a step doesn't scroll, even with the top of the stage out of view" {
  set_time_limit(2m)
  tab = open_on(Screen { width: 320, height: 568 }, "/?concert=16")
  play_song(tab, 0)
  scroll_down(tab, 150)
  put_at = page_top(tab)
  expect tab.bounding_box(css(".stage")).y < 0.0
  for press in ["Home", "Yours", "Last key", "Hear your note in C"] {
    tab.click(press)
    wait(500ms)
    expect page_top(tab) == put_at
  }

  expect notes_held() == [6300, 6000, 6300, 6300] and last_score().entries[0].lead == 6300
}

// Between them, these begin a song or a replay in every way that there is.
const presses: List<Text> = [
  "Hear the choir",
  "This is home",
  replay,
  try_again,
  "Lost it? Start this song again",
]

test "on any screen, whatever begins comes into view, and nothing moves if it was in view" {
  set_time_limit(3m)
  (number, is_far_down) = (each(0..7), each(false, true))
  var rng = random.new(number)
  screen = draw_screens(edit rng, 5)[number]

  // A best score puts practice's heading lower than a concert's.
  tab = open_tab("/")
  tab.store(:local, "standing", `{"level":{"lifts":1,"guide":"part"},"best":5}`)
  tab.resize(screen.width, screen.height)
  tab.visit(if rng.chance(0.5) { "/?practice" } else { "/?concert=16" })
  tab.set_frame_rate(4)

  for press in presses {
    if tab.is_visible("Stop") {
      wait(30s)
      tab.click("Hear the voice")
    }

    scroll_down(tab, -2000)
    scroll_down(tab, if is_far_down { rng.below(800) } else { rng.below(50) })
    (was_in_view, was_at) = (shows_choir(screen, tab), page_top(tab))

    // A click would scroll to its button first.
    tab.fire_event(press, "click")
    expect shows_choir(screen, tab)
    if was_in_view { expect page_top(tab) == was_at }
  }
}

test "a tall stage has the lyrics under the steps' names, and a low one has them at its top" {
  set_time_limit(2m)
  (height, is_under) = each((800, true), (400, false))
  tab = open_on(Screen { width: 1280, height }, "/?concert=16")
  tab.click("Hear the choir")
  name = tab.bounding_box(css(".occupied b"))
  expect (tab.bounding_box(css(".lyrics")).y >= name.y + name.height) == is_under
}
