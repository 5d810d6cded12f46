import test_tabs { BrowserTab, css, open_tab, wait }
import ./helpers { FakeSpeakers, bookmark_of, known_concert, open_after, play_song }
import ./sound/speakers { Speakers }

with test_tabs, Speakers = FakeSpeakers {}

test "a reload carries on with the same concert's next song" {
  tab = open_tab(known_concert)
  play_song(tab, -200)
  tab.visit(each("/", known_concert))
  expect tab.is_visible("Song 2 of 5 · 2 lifts") and tab.count(css(".candles .flame")) == 1
  play_song(tab, 0)
  expect tab.texts(css(".route")) == ["F + 1 + 2 semitones = A♭"]
}

test "a link to another concert doesn't inherit the answers" {
  tab = open_tab(known_concert)
  play_song(tab, -200)
  tab.visit("/?concert=4")
  expect tab.is_visible("Song 1 of 5 · 1 lift")
}

test "a visit to another concert doesn't let a song be answered again" {
  tab = open_tab(known_concert)
  play_song(tab, 0)
  tab.visit("/?concert=4")
  play_song(tab, -100)
  tab.visit(known_concert)
  expect tab.is_visible("Song 2 of 5 · 2 lifts") and tab.count(css(".candles .flame")) == 0
  tab.visit("/?concert=4")
  expect tab.is_visible("Song 2 of 5 · 2 lifts") and tab.count(css(".candles .flame")) == 1
}

test "playing a friend's link doesn't lose the concert that the tab drew for itself" {
  tab = open_tab("/")
  play_song(tab, 0)
  tab.click("Next song")
  play_song(tab, 0)
  tab.visit(known_concert)
  play_song(tab, 0)
  tab.visit("/")
  expect tab.is_visible("Song 3 of 5 · 3 lifts")
}

test "each address leads back to the songs that were answered there, in any order" {
  set_time_limit(5m)
  addresses = ["/", known_concert, "/?concert=4"]
  var answered = [1, 0, 0]
  tab = open_tab("/")
  play_song(tab, 0)
  for _ in 0..2 {
    chosen = each(0..addresses.size)
    tab.visit(addresses[chosen])
    play_song(tab, 0)
    answered[chosen] += 1
  }

  // One more answer at each address would show up at another that had the same concert.
  for i, address in addresses {
    tab.visit(address)
    expect tab.count(css(".candles .to-come")) == 5 - answered[i]
    play_song(tab, 0)
  }
}

test "a bookmark of version 1 opens each concert where it was, whatever stale copy it has" {
  tab = open_tab("/")
  stored = `{"number":16,"answers":[6000,6000],"earlier":[[16,[6000]],[40,[6100]]]}`
  tab.store(:session, "bookmark", stored)
  tab.reload()
  expect tab.is_visible("Song 3 of 5 · 3 lifts") and tab.count(css(".candles .flame")) == 1
  tab.visit("/?concert=40")
  expect tab.is_visible("Song 2 of 5 · 2 lifts") and tab.count(css(".candles .flame")) == 0
  play_song(tab, 0)
  tab.visit("/?concert=16")
  expect tab.is_visible("Song 3 of 5 · 3 lifts") and tab.count(css(".candles .flame")) == 1
}

test "a finished concert is still finished after a new one has begun" {
  tab = open_after(3, [5500, 5300, 6000, 6000, 6000])
  tab.click("New concert")
  tab.visit(known_concert)
  expect tab.is_visible("You found home in 2 of 5 songs.")
}

test "a new concert is an unanswered one, even if this tab has begun nine in ten" {
  set_time_limit(2m)
  earlier = List.filled_by(90_000, i => "[{i + 1},[0]]").join(",")
  tab = open_tab(known_concert)
  tab.store(:session, "bookmark", `{"number":3,"answers":[0,0,0,0,0],"earlier":[` + earlier + `]}`)
  tab.reload()
  tab.click("New concert")
  expect tab.is_visible("Song 1 of 5 · 1 lift")
  tab.reload()
  expect tab.is_visible("Song 1 of 5 · 1 lift")
}

test "a page that's out of date can't replace a saved answer, or count its song again" {
  tab = open_tab(known_concert)
  tab.store(:session, "bookmark", bookmark_of(3, [5700]), is_heard: false)
  play_song(tab, -200)
  expect tab.stored(:local, "history") is none and tab.count(css(".candles .flame")) == 0
  tab.reload()
  expect tab.is_visible("Song 2 of 5 · 2 lifts") and tab.count(css(".candles .flame")) == 0
  play_song(tab, 0)
  expect tab.stored(:local, "history") is not none
}

// A browser has a page read its slots again when Back brings it up. A test's tab has no such step,
// but another tab's write under the same key has the same effect.
fn come_back_to(tab: BrowserTab, bookmark: Str) {
  tab.store(:session, "bookmark", bookmark, is_heard: false)
  tab.store(:local, "bookmark", "")
}

test "a page that Back brings up doesn't ask again for a song that's been answered since" {
  tab = open_tab(known_concert)
  come_back_to(tab, bookmark_of(3, [5700]))
  expect tab.is_visible("Song 2 of 5 · 2 lifts")
}

test "wherever a page was left, it catches up with the saved answers just as a reload would" {
  set_time_limit(2m)
  tab = open_tab(known_concert)
  presses = ["Hear the choir", "Hear the voice", "This is home", "Next song"]
  for done, label in presses[..each(0..=presses.size)] {
    if done == 1 { wait(30s) }
    tab.click(label)
  }

  later = each("5300", "5300,6000,5700,6000")
  come_back_to(tab, `{"number":4,"earlier":[[3,[5700,` + later + `]]]}`)
  wait(30s)
  shown = tab.screen()
  tab.reload()
  expect shown == tab.screen()
}

test "a page that Back brings up in practice carries on, and catches up when it's left" {
  tab = open_tab(known_concert)
  tab.click("Practice")
  tab.click("Hear the choir")
  come_back_to(tab, bookmark_of(3, [5700]))
  wait(30s)
  helpers.answer_with(tab, 0)
  tab.click("Back to the concert")
  expect tab.is_visible("Song 2 of 5 · 2 lifts")
}

test "a page that Back brings up in a try doesn't carry it over to a later song" {
  tab = open_tab(known_concert)
  play_song(tab, 0)
  helpers.play_try(tab, 0)
  come_back_to(tab, bookmark_of(3, [5700, 5300]))
  play_song(tab, -400)
  expect tab.is_visible("Right on the note.") and not tab.is_visible("Not counted")
}

test "another tab has its own answers, and leaves this one's alone" {
  (tab, other) = (open_tab(known_concert), open_tab(known_concert))
  play_song(tab, 0)
  other.reload()
  play_song(other, -200)
  tab.reload()
  expect tab.is_visible("Song 2 of 5 · 2 lifts") and tab.count(css(".candles .flame")) == 0
  expect other.is_visible("Song 1 of 5 · 1 lift") and other.count(css(".candles .flame")) == 1
}

test "the game goes on if what's saved is damaged, and there's no room to save more" {
  tab = open_tab(known_concert)
  damaged = each(`{"number":3,"answers":[-5]}`, bookmark_of(3, [5]).replace("[5]", "[-5]"))
  tab.store(:session, "bookmark", damaged)
  tab.store(:local, "history", "[")
  tab.reload()
  tab.set_storage_full(true)
  play_song(tab, -200)
  expect tab.is_visible("Right on the note.")
  tab.click("Next song")
  play_song(tab, -300)
  expect tab.count(css(".candles .flame")) == 2
}

test "a song can be answered even if the saved history can't count any higher" {
  tab = open_tab(known_concert)
  tab.store(:local, "history", `{"by_lifts":[[1,{"songs":72057594037927936}]]}`)
  play_song(tab, -200)
  expect tab.is_visible("Right on the note.")
}
