// What the panel says once a song has been answered.
import icons { Icon }
import ../game
import ../wording

pub view Result() {
  outcome = game.current.outcome() else return

  // The heading takes the focus, so that it's read out, and a second Enter doesn't skip it.
  <h2 tabindex="-1" autofocus>{wording.headline(outcome)}</h2>
  <p class="account">{wording.account(outcome)}</p>
  <div class="actions">
    if not game.current.is_on_last_song() {
      <button class="primary" on.click={game.next_song()}>
        "Next song"<Icon name={icons.arrow_right}/>
      </button>
    }
  </div>
}
