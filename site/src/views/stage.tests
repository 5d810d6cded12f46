import test_tabs { BrowserTab, css, wait }
import ../helpers { FakeSpeakers, Screen, open_on, scroll_down }
import ../sound/speakers { Speakers }

with test_tabs, Speakers = FakeSpeakers {}

const replay = "Replay the journey"

fn shows_choir(screen: Screen, tab: BrowserTab) -> Bool {
  screen.shows(tab, css(".stage")) and screen.shows(tab, css("h2"))
}

fn page_top(tab: BrowserTab) -> F64 { tab.bounding_box(css(".page")).y }

test "on a phone, the stage and the heading are in view as a song and its replays begin" {
  set_time_limit(2m)
  (width, height) = each((320, 568), (390, 664), (640, 360), (568, 320))
  screen = Screen { width, height }
  tab = open_on(screen, "/?concert=16")
  scroll_down(tab, 1000)
  tab.click("Hear the choir")
  expect tab.is_visible("This is home.") and shows_choir(screen, tab)

  wait(30s)
  tab.click("Hear the voice")
  tab.click("This is home")
  expect tab.is_visible("The last chorus got you.") and shows_choir(screen, tab)

  scroll_down(tab, 1000)
  tab.click(replay)
  expect shows_choir(screen, tab)

  scroll_down(tab, 200)
  put_at = page_top(tab)
  wait(10s)
  expect not shows_choir(screen, tab) and page_top(tab) == put_at
}

test "on a desktop, none of those presses scrolls the page" {
  set_time_limit(2m)
  tab = open_on(Screen { width: 1280, height: 800 }, "/?concert=16")
  for press in ["Hear the choir", "Hear the voice", "This is home", replay] {
    tab.click(press)
    expect page_top(tab) == 0.0
    if press == "Hear the choir" { wait(30s) }
  }
}
