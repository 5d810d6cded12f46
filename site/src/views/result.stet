// What the panel says once a song has been answered.
import icons { Icon }
import ../concert { Outcome }
import ../conductor
import ../game
import ../navigation
import ../pitch { Pitch, semitone }
import ../practice
import ../wording
import ./in_view { heading_id }
import ./practice_panel { BackButton }

pub view Result() {
  outcome = game.outcome else return

  // The heading takes the focus, so that it's read out, and a second Enter doesn't skip it.
  <h2
    id={heading_id}
    tabindex="-1"
    autofocus
    aria-describedby={if game.uncounted is not none { "uncounted" }}
  >
    {wording.headline(outcome)}
  </h2>
  if game.uncounted is not none { <span id="uncounted" class="badge">"Not counted"</span> }
  <p class="account">{wording.account(outcome)}</p>
  <div class="actions" role="group" aria-label="Compare the notes">
    <NoteButton class="first" label="Home" note={outcome.journey.home() * semitone}/>
    <NoteButton class="yours" label="Yours" note={outcome.answer}/>
    <NoteButton class="last" label="Last key" note={outcome.journey.final_tonic() * semitone}/>
  </div>
  <Pull outcome={outcome}/>
  if practice.is_on {
    <p class="next">"Next level: " <em>{wording.level(practice.standing.level)}</em></p>
  }
  <div class="actions">
    <button class="primary" on.click={navigation.go_on()}>
      if game.current.is_on_last_song() and not practice.is_on {
        "See how you did"
      } else {
        "Next song"
      }
      <Icon name={icons.arrow_right}/>
    </button>
    if not outcome.verdict().is_home() {
      <button on.click={conductor.listen()}>
        <Icon name={icons.life_buoy}/>"Try it with the guide"
      </button>
    }
    <button on.click={conductor.replay_journey()}>
      <Icon name={icons.rotate_ccw}/>"Replay the journey"
    </button>
    if practice.is_on { <BackButton/> }
  </div>
  <p class="hint">
    "Press any step to hear your note in that key. "
    "A semitone is one piano key to the next, and has 100 cents."
  </p>
}

view NoteButton(label: Str, note: Pitch, ...button) {
  <button on.click={conductor.hear_note(note)} ...><Icon name={icons.volume_2}/>{label}</button>
}

view Pull(outcome: Outcome) {
  live percent = outcome.verdict().pull

  <div class="pull">
    <h3>
      "Pull of the last chorus "
      <strong>{wording.percent(@percent)}</strong>
    </h3>
    <div class="track"><div style.width="{@percent else 0}%"></div></div>
    <p>{wording.pull(outcome)}</p>
    <p class="route">{wording.route(outcome.journey)}</p>
  </div>
}
