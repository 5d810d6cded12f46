// The single voice, as a light on a beam. An invisible slider over it does the dragging, and gives
// it the browser's own keys and touch.
import math { tau }
import ../conductor
import ../pitch { octave }
import ../question
import ../slide { notch }
import ../soloist

pub view VoiceSlider() {
  live share = F64(question.slid + octave) / F64(2 * octave)

  <div class="voice" class.sounding={soloist.note is not none}>
    <span class="higher" aria-hidden="true">"higher"</span>
    <span class="lower" aria-hidden="true">"lower"</span>
    <input
      id="voice"
      type="range"
      aria-label="The voice’s pitch"
      min={-octave}
      max={octave}
      step={notch}
      autofocus
      value={question.slid}
      on.input={question.slide_to(value)}
      on.pointerdown={if event.button == 0 { question.grab_voice() }}
      on.pointerup={soloist.let_go()}
      on.pointercancel={soloist.let_go()}
      on.keydown.space.prevent={question.hear_voice()}
      on.keydown.enter.prevent={conductor.answer()}
    />
    <div class="beam">
      <div class="position" style.bottom="{100.0 * @share}%">
        <svg viewBox="0 -50 600 100" preserveAspectRatio="none" aria-hidden="true">
          <polyline points={wave(@share)}/>
        </svg>
        <div class="orb"></div>
        if not question.has_heard_voice { <span class="invitation">"Drag me"</span> }
      </div>
    </div>
  </div>
}

// The ripples are twice as close for each octave, as the sound's own are.
fn wave(share: F64) -> Text {
  ripples = 6.0 * 4.0.pow(share)
  points = List.filled_by(301, i => {
    from_middle = F64(i - 150) / 300.0
    swell = (from_middle * tau / 2.0).cos().pow(3.0)
    "{2 * i},{(46.0 * swell * (from_middle * ripples * tau).sin()).to_fixed(1)}"
  })

  points.join(" ")
}
