import random { Rng }
import test_tabs { BrowserTab, css, open_blank_tab, wait }
import ./concert { Concert, Number }
import ./pitch { Pitch }
import ./song { Song }
import ./sound/score { HeldChord, Score }
import ./sound/speakers { Speakers }

pub data FakeSpeakers {}

pub FakeSpeakers is Speakers {
  fn play(self, _score: Score) {}
  fn progress(self, elapsed: Duration) -> Duration? { elapsed }
  fn hold(self, _pitch: Pitch) {}
  fn accompany(self, _chord: HeldChord?) {}
  fn hush(self) {}
}

// Its songs are G +2, F +1+2, B +1+1+2, A +1+3+2+2 and A♭ +2+1+1+1+3.
pub const known_concert = "/?concert=3"

pub const voice = "The voice’s pitch"

pub const try_again = "Try it with the guide"
pub const humming = "The guide is humming"

// Answers that only serve to get past this many songs.
pub fn any_answers(count: Int) -> List<Pitch> { List.filled(count, Pitch(6000)) }

// A concert's first song is at position 0.
pub fn song_of(number: Number, position: Int) -> Song {
  Concert.resumed(number, any_answers(position)).song()
}

// Names each of these notes once, from C up and without its octave, as in "C E G".
pub fn note_names(semitones: [Int]) -> Text {
  classes = Set.of(semitones.map(note => pitch.class_of(note)))
  classes.keys().sorted().map(class => pitch.name(class)).join(" ")
}

// What a tab stores when it has played only this concert.
pub fn bookmark_of(number: Number, answers: [Pitch]) -> Text {
  listed = answers.map(answer => "{answer}").join(",")
  "\{\"stet_version\":2,\"number\":{number},\"answers\":[[{number},[{listed}]]]}"
}

// Opens a concert's link in a tab that has already given these answers to it.
pub fn open_after(number: Number, answers: [Pitch]) -> BrowserTab {
  tab = open_blank_tab()
  tab.store(:session, "bookmark", bookmark_of(number, answers))
  tab.visit("/?concert={number}")
  tab
}

pub fn hear_song(tab: BrowserTab) {
  tab.click("Hear the choir")
  wait(1m)
}

// Hears the song, and answers with a note that's this many cents from its last key.
pub fn play_song(tab: BrowserTab, cents: Int) {
  hear_song(tab)
  answer_with(tab, cents)
}

pub fn play_try(tab: BrowserTab, cents: Int) {
  tab.click(try_again)
  wait(1m)
  answer_with(tab, cents)
}

pub fn answer_with(tab: BrowserTab, cents: Int) {
  tab.type(voice, "{cents}")
  tab.click("Hear the voice")
  tab.click("This is home")
}

pub fn scores_played() -> List<Score> { Speakers.play.calls.map(call => call.args.score) }

pub fn last_score() -> Score { scores_played().last() else panic("the choir has sung") }

pub fn notes_held() -> List<Pitch> { Speakers.hold.calls.map(call => call.args.pitch) }

// How far the voice has to slide to reach home, by what the speakers were last given.
pub fn way_home() -> Int {
  entries = last_score().entries
  (entries.first()?.lead else panic("the lead opens"))
    - (entries.last()?.lead else panic("the lead closes"))
}

pub data Screen { width: Int, height: Int }

pub const phone = Screen { width: 390, height: 800 }

pub fn open_on(screen: Screen, address: Str) -> BrowserTab {
  tab = open_blank_tab()
  tab.resize(screen.width, screen.height)
  tab.visit(address)
  tab
}

// A page only scrolls by whole pixels, so an edge may be a fraction of one outside.
pub fn Screen.shows(self, tab: BrowserTab, target: Str) -> Bool {
  box = tab.bounding_box(target)
  min(box.x, box.y) > -1.0
    and box.x + box.width < F64(@width + 1)
    and box.y + box.height < F64(@height + 1)
}

pub fn scroll_down(tab: BrowserTab, pixels: Int) { tab.scroll_by(css("main"), 0.0, F64(pixels)) }

// The page has to suit any screen of 320 by 568 or larger, upright or on its side. These are the
// two smallest, and then `count` that are drawn, most of them the size of a phone.
pub fn draw_screens(edit rng: Rng, count: Int) -> List<Screen> {
  var screens: List<Screen> = [
    Screen { width: 320, height: 568 },
    Screen { width: 568, height: 320 },
  ]
  for _ in 0..count {
    spread = if rng.chance(0.75) { 200 } else { 1000 }
    (short, long) = (320 + rng.below(spread), 568 + rng.below(2 * spread))
    (width, height) = if rng.chance(0.5) { (short, long) } else { (long, short) }
    screens.push(Screen { width, height })
  }

  screens
}
