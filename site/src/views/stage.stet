// The staircase of keys, with the choir on it.
import icons { Icon }
import ../conductor
import ../game
import ../performance
import ../staircase { Step }
import ./choir { Candle, Choir }
import ./gauge { Gauge }
import ./in_view { Message, stage_id }
import ./nave { Nave }
import ./voice_slider { VoiceSlider }

pub view Stage() {
  live revealed = game.outcome.map(outcome => staircase.revealed(outcome))
  live steps = @revealed?.steps else staircase.veiled(game.journey.lifts.size)

  <div id={stage_id} class="stage {game.phase.name}">
    <Nave step={performance.step} is_dim={@revealed is not none}/>
    <div class="stairs">
      for step in @steps { <Stair step={step}/> }
      <div class="candle" style.bottom="{@steps[0].level}%"><Candle/></div>
      if @steps.get(performance.step) is some(step) { <Singers step={step}/> }
    </div>
    if @revealed is some(revealed) { <Gauge picture={revealed}/> }
    <Lyrics/>
    <SoundNotice/>
    <GuideSign/>
    if game.phase == :searching { <VoiceSlider/> }
  </div>
}

view Stair(step: Step) {
  live is_revealed = game.phase == :revealed

  <button
    class="stair plain"
    class.occupied={step.number == performance.step}
    style.left="{step.left}%"
    style.width="{step.width}%"
    style.height="{step.level}%"
    aria-label={if @is_revealed { some("Hear your note in {step.name}") } else { none }}
    disabled={not @is_revealed}
    on.click={conductor.audition(step.number)}
  >
    <b>{step.name}</b>
    <small>{step.caption}</small>
  </button>
}

view Singers(step: Step) {
  live is_rising = performance.phrase?.section is some(:turn | :amen)
  live is_rejoicing = game.outcome?.verdict().is_home() == true

  <div
    class="singers"
    style.left="{step.middle()}%"
    style.bottom="{step.level}%"
    style.width="{step.width * 0.8}%"
  >
    <Choir vowel={performance.syllable?.vowel} has_hands_up={@is_rising or @is_rejoicing}/>
  </div>
}

view Lyrics() {
  phrase = performance.phrase else return

  <p class="lyrics">
    for index, syllable in phrase.syllables key index {
      <span class.sung={index <= performance.syllable_index}>{syllable.word}</span>
    }
  </p>
}

view GuideSign() {
  <div class="guide" role="status">
    if performance.is_guide_humming {
      <span><Icon name={icons.audio_lines}/>"The guide is humming"</span>
    }
  </div>
}

// A screen reader only announces what's added to a status that was already there. So the status
// stays, and each failed press adds its message afresh.
view SoundNotice() {
  <div class="notice" role="status">
    if conductor.has_failed {
      <Message id="no-sound" key={conductor.failed_presses}>
        "This browser can't play the choir's sound. Try again, or open this page in another browser."
      </Message>
    } else if game.phase == :listening and performance.is_held_up {
      <Message id="held-up">"Waiting for sound…"</Message>
    }
  </div>
}
