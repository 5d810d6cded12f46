import ./helpers { song_of }
import ./replay
import ./sound/score { Hum, Score }

// It opens on B3, and has three lifts.
fn third_song() -> Song { song_of(3, 2) }

test "each setting hums through its own share of the song" {
  (guide, hummed) = each(
    (Guide.full, "chorus turn chorus turn chorus turn chorus"),
    (Guide.part, "chorus turn chorus turn chorus turn"),
    (Guide.off, ""),
  )
  guided = guide.join(third_song()).filter(phrase => phrase.guide is not none)
  expect guided.map(phrase => Text(phrase.section.name)).join(" ") == hummed
}

// The first chorus begins at 6.32 seconds, the fourth at 30.8, and the amen at 36.92.
test "the guide holds home in one breath, from the first chorus until it drops away" {
  (guide, hum): (Guide, Hum?) = each(
    (Guide.full, some(Hum { pitch: 5900, from: 6.32, to: 36.92 })),
    (Guide.part, some(Hum { pitch: 5900, from: 6.32, to: 30.8 })),
    (Guide.off, none),
  )
  expect Score.of(guide.join(third_song())).hum() == hum
}

test "with the guide off, the score is the song's own" {
  expect Score.of(Guide.off.join(third_song())) == Score.of(third_song().phrases)
}

test "a replay has no guide" { expect Score.of(replay.journey(third_song())).hum() is none }
