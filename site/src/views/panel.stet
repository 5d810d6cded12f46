// The words and buttons beside the stage.
import icons { Icon }
import ../conductor
import ../game
import ../performance
import ../practice
import ../question
import ../slide { notch }
import ../song { Phrase }
import ./in_view { heading_id }
import ./practice_panel { LevelAndBest, PracticeButton, PracticeStart }
import ./result { Result }

pub view Panel() {
  <section class="panel" aria-label="What to do">
    if practice.is_on {
      <LevelAndBest/>
    } else {
      <p class="eyebrow">
        "Song {game.current.position + 1} of {game.current.journeys.size} · "
        {game.journey.lifts.size.with_noun("lift", "lifts")}
      </p>
    }
    match game.phase {
      :waiting if practice.is_on => <PracticeStart/>
      :waiting => <Waiting/>
      :listening => <Listening/>
      :searching => <Searching/>
      :revealed | :finished => <Result/>
    }
  </section>
}

view Waiting() {
  if game.current.position == 0 {
    <h2>"Can you hold on to one note?"</h2>
    <ol class="how">
      <li>"The choir sings a " <em>"home note"</em> ". Keep it in your head."</li>
      <li>"The song climbs, and each new key starts to feel like home."</li>
      <li>"Slide one voice back to the note where it all began."</li>
    </ol>
  } else {
    <h2>"One step higher."</h2>
    <p>
      "Let the last song go. This one has its own home note, and one more key to carry it through."
    </p>
  }
  <div class="actions one-row">
    <button class="primary" autofocus on.click={conductor.listen()}>
      <Icon name={icons.play}/>"Hear the choir"
    </button>
    <PracticeButton/>
  </div>
  <p class="hint">
    if game.current.position == 0 {
      "Turn your sound on, and take your phone off silent."
    } else {
      "Humming helps. Doing it in silence is the real test."
    }
  </p>
}

view Listening() {
  phrase = performance.phrase else return
  (title, advice) = match phrase.section {
    :call => ("This is home.", "Everyone is on one note. Take it in, and don’t let go.")
    :chorus if phrase.step == 0 =>
      ("The first key", "Hear how the chorus comes to rest on your note.")
    :turn => ("Going up…", "These chords are leaning toward somewhere new.")
    :chorus =>
      ("Lift {phrase.step} of {game.journey.lifts.size}", "It feels like home here too. It isn’t.")
    :amen => ("Still got it?", "The amen leaves your note out.")
    :replay => return
  }

  <h2 id={heading_id}>{title}</h2>
  <p class="advice">{advice}</p>
  <div class="actions">
    <button on.click={conductor.stop_song()}><Icon name={icons.square}/>"Stop"</button>
  </div>
  <Changes phrase={phrase}/>
}

// The chords are numerals, which read the same in every key and so give nothing away.
view Changes(phrase: Phrase) {
  <figure>
    <figcaption>
      if phrase.section == :turn {
        "The chords, in the coming key"
      } else {
        "The chords, in this key"
      }
    </figcaption>
    <ol class="changes">
      for index, syllable in phrase.syllables key index {
        <li class.now={index == performance.syllable_index}>{syllable.chord_name}</li>
      }
    </ol>
  </figure>
}

view Searching() {
  <h2>"Where was home?"</h2>
  <p>
    "The voice starts where the song ended. Slide it back to the very first note. Any octave counts."
  </p>

  // A click leaves the focus on the slider, which is what hears the keys in the hint.
  <div class="actions" on.mousedown={event.prevent_default()}>
    <button aria-label="A little lower" on.click={question.nudge(-notch)}>
      <Icon name={icons.chevron_down}/>
    </button>
    <button on.click={question.hear_voice()}><Icon name={icons.volume_2}/>"Hear the voice"</button>
    <button aria-label="A little higher" on.click={question.nudge(notch)}>
      <Icon name={icons.chevron_up}/>
    </button>
    <ChordSwitch/>
    <button class="primary" disabled={not question.has_heard_voice} on.click={conductor.answer()}>
      "This is home"
    </button>
    <button class="ghost" on.click={conductor.start_again()}>
      "Lost it? Start this song again"
    </button>
  </div>
  <p class="hint wide-only">
    <kbd>"↑"</kbd> " "
    <kbd>"↓"</kbd>
    " slide · "
    <kbd>"Space"</kbd>
    " listen · "
    <kbd>"Enter"</kbd>
    " answer"
  </p>
}

// A click on a label focuses its field, so the focus has to be handed back to the slider. Space
// sends a click too, but with no count, and then the focus stays.
view ChordSwitch() {
  <label class="chord-switch">
    <input
      type="checkbox"
      role="switch"
      checked={question.holds_last_chord}
      on.change={question.switch_chord(checked)}
      on.click={if event.click_count > 0 { Window.focus("voice") }}
    />
    "Hold the last chord"
  </label>
}
