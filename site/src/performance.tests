import test_tabs { open_tab, wait }
import ./helpers { FakeSpeakers, known_concert }

// The first song takes 25.19 seconds. It's held up at its start, in its turn, or just short of its
// end.
with test_tabs, Speakers = FakeSpeakers { stall_at: each(0s, 13s, 25180ms), stall: 30s }

test "wherever a song is held up, it ends before the answer is asked for" {
  tab = open_tab(known_concert)
  tab.click("Hear the choir")
  wait(55100ms)
  expect tab.is_visible("Still got it?") and Speakers.hush.calls.is_empty()
  wait(200ms)
  expect tab.is_visible("Where was home?")
}
