import test_tabs { open_tab, wait }
import ./helpers { known_concert }
import ./pitch { Pitch }

const stall = 4s

// A score is held up once it has got as far as `stall_at`.
data StallingSpeakers { stall_at: Duration, began: MonotonicTime? = none }

StallingSpeakers is Speakers {
  fn play(edit self, _score: Score) { @began = Clock.monotonic() }

  fn progress(self) -> Duration? {
    elapsed = Clock.monotonic() - (try @began)
    elapsed - (elapsed - @stall_at).clamp(0s, stall)
  }

  fn hold(self, _pitch: Pitch) {}
  fn hush(self) {}
}

// These are the first song's start, its turn, and a moment before it ends at 25.19 seconds.
with test_tabs, Speakers = StallingSpeakers { stall_at: each(0s, 13s, 25180ms) }

test "wherever a song is held up, it ends before the answer is asked for" {
  set_time_limit(2m)
  tab = open_tab(known_concert)
  tab.click("Hear the choir")

  // A fake's clock only moves once for each wait, so the waits are short.
  for _ in 0..(25100ms + stall) / 100ms { wait(100ms) }
  expect tab.is_visible("Still got it?") and Speakers.hush.calls.is_empty()
  for _ in 0..2 { wait(100ms) }
  expect tab.is_visible("Where was home?")
}
