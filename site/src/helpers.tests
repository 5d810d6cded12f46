import test_tabs { BrowserTab, css, open_blank_tab, wait }
import ./pitch { Pitch }
import ./sound/score { HeldChord, Score }
import ./sound/speakers { Speakers }

pub data FakeSpeakers {}

pub FakeSpeakers is Speakers {
  fn play(self, _score: Score) {}
  fn progress(self, elapsed: Duration) -> Duration? { elapsed }
  fn hold(self, _pitch: Pitch) {}
  fn accompany(self, _chord: HeldChord?) {}
  fn hush(self) {}
}

// Its songs are G +2, F +1+2, B +1+1+2, A +1+3+2+2 and A♭ +2+1+1+1+3.
pub const known_concert = "/?concert=3"

pub const voice = "The voice’s pitch"

pub const try_again = "Try it with the guide"
pub const humming = "The guide is humming"

pub fn hear_song(tab: BrowserTab) {
  tab.click("Hear the choir")
  wait(1m)
}

// Hears the song, and answers with a note that's this many cents from its last key.
pub fn play_song(tab: BrowserTab, cents: Int) {
  hear_song(tab)
  answer_with(tab, cents)
}

pub fn play_try(tab: BrowserTab, cents: Int) {
  tab.click(try_again)
  wait(1m)
  answer_with(tab, cents)
}

pub fn answer_with(tab: BrowserTab, cents: Int) {
  tab.type(voice, "{cents}")
  tab.click("Hear the voice")
  tab.click("This is home")
}

pub fn scores_played() -> List<Score> { Speakers.play.calls.map(call => call.args.score) }

pub fn last_score() -> Score { scores_played().last() else panic("the choir has sung") }

pub fn notes_held() -> List<Pitch> { Speakers.hold.calls.map(call => call.args.pitch) }

// How far the voice has to slide to reach home, by what the speakers were last given.
pub fn way_home() -> Int {
  entries = last_score().entries
  (entries.first()?.lead else panic("the lead opens"))
    - (entries.last()?.lead else panic("the lead closes"))
}

pub data Screen { width: Int, height: Int }

pub fn open_on(screen: Screen, address: Str) -> BrowserTab {
  tab = open_blank_tab()
  tab.resize(screen.width, screen.height)
  tab.visit(address)
  tab
}

// A page only scrolls by whole pixels, so an edge may be a fraction of one outside.
pub fn Screen.shows(self, tab: BrowserTab, target: Str) -> Bool {
  box = tab.bounding_box(target)
  min(box.x, box.y) > -1.0
    and box.x + box.width < F64(@width + 1)
    and box.y + box.height < F64(@height + 1)
}

pub fn scroll_down(tab: BrowserTab, pixels: Int) { tab.scroll_by(css("main"), 0.0, F64(pixels)) }
