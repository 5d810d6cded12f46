import test_tabs { css, open_tab, wait }
import ./helpers { FakeSpeakers, hear_song, known_concert, notes_held, play_song, voice }

with test_tabs, Speakers = FakeSpeakers {}

test "the voice starts silent on the last key's note, and sings wherever it's moved" {
  tab = open_tab(known_concert)
  hear_song(tab)
  expect notes_held() == [] and tab.is_focused(voice)
  tab.press("space")
  tab.press("down")
  tab.click("A little lower")
  tab.type(voice, "1190")
  tab.click("A little higher")
  tab.click("A little higher")
  expect notes_held() == [5700, 5690, 5680, 6890, 6900, 6900]
}

test "the keys in the hint still work after a button has been clicked" {
  tab = open_tab(known_concert)
  hear_song(tab)
  (button, sung) =
    each(("A little lower", 5690), ("Hear the voice", 5700), ("A little higher", 5710))
  tab.click(button)
  for key in ["space", "down", "up", "enter"] { tab.press(key) }
  expect notes_held() == [sung, sung, sung - 10, sung]
  expect tab.is_visible("The last chorus got you.")
}

test "a note that hasn't been heard can't be the answer" {
  tab = open_tab(known_concert)
  hear_song(tab)
  tab.press("enter")
  expect tab.is_disabled("This is home")
  tab.press("space")
  tab.press("enter")
  tab.press("enter")
  expect tab.is_visible("The last chorus got you.")
}

test "home can be found below the last key, or an octave above that" {
  tab = open_tab(known_concert)
  play_song(tab, each(-200, 1000))
  expect tab.is_visible("Right on the note.")
}

test "dragging down lowers the voice, which sings for as long as it's held" {
  set_time_limit(2m)
  tab = open_tab(known_concert)
  hear_song(tab)
  box = tab.bounding_box(voice)
  tab.point_at(voice, box.width / 2.0, box.height / 2.0)
  tab.pointer_down()
  to = box.height / 2.0 + (box.height - 48.0) / 4.0
  tab.point_at(voice, box.width + 50.0, to)
  expect notes_held().last() == 5100
  expect (tab.bounding_box(css(".orb")).y + 24.0 - box.y - to).abs() < 2.0
  wait(5s)
  expect tab.count(css(".sounding")) == 1
  hushes = Speakers.hush.calls.size
  tab.pointer_up()
  wait(2s)
  expect tab.count(css(".sounding")) == 0 and Speakers.hush.calls.size == hushes + 1
}

test "an interrupted touch doesn't leave the voice singing" {
  set_time_limit(2m)
  tab = open_tab(known_concert)
  hear_song(tab)
  tab.finger_down(voice, 300.0, 300.0)
  expect tab.count(css(".sounding")) == 1
  tab.cancel_touch()
  wait(2s)
  expect tab.count(css(".sounding")) == 0
}

test "starting again resets the voice, and its last breath doesn't cut off the choir" {
  tab = open_tab(known_concert)
  hear_song(tab)
  tab.type(voice, "-300")
  tab.click("Lost it? Start this song again")
  tab.click("Hear the choir")
  hushes = Speakers.hush.calls.size
  wait(10s)
  expect Speakers.hush.calls.size == hushes
  wait(20s)
  expect tab.value(voice) == "0" and tab.is_disabled("This is home")
}
