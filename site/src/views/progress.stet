// A candle for each song of the concert, which is lit when its home note is found. Practice has
// its streak there instead.
import ../game
import ../practice
import ./choir { Candle }

pub view Progress() {
  if practice.is_on {
    <p class="streak">"Streak: {practice.standing.streak}"</p>
  } else {
    <Candles/>
  }
}

view Candles() {
  live found = game.current.outcomes().map(outcome => outcome.verdict().is_home())

  <div
    class="candles"
    role="img"
    aria-label="Found {@found.count(it => it)} of {@found.size} so far"
  >
    for song in 0..game.current.journeys.size {
      <span class.to-come={song >= @found.size}><Candle is_lit={@found.get(song) == true}/></span>
    }
  </div>
}
