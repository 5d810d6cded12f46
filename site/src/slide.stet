// The voice that the listener moves. It starts on the last key's note and goes an octave each way,
// so that nothing about the slider depends on where home is.
import ./journey { Journey }
import ./pitch { Pitch, octave, semitone }
import ./verdict

// How far the voice has been moved, in cents.
pub type Slide = Int where -octave <= it <= octave

// The smallest move, in cents.
pub const notch = 10

pub fn pitch_at(journey: Journey, slide: Slide) -> Pitch {
  claim (result - slide) % 1200 == 100 * journey.final_key()

  journey.final_tonic() * semitone + slide
}

pub fn moved(slide: Slide, cents: Int) -> Slide { (slide + cents).clamp(-octave, octave) }

pub proof fn home_is_both_below_and_above(journey: Journey) {
  spec down = -100 * journey.climb()
  claim -octave <= down < 0 and down % notch == 0 and (down + octave) % notch == 0
  claim verdict.judge(journey, pitch_at(journey, down)).miss == 0
  claim verdict.judge(journey, pitch_at(journey, down + octave)).miss == 0
  claim not verdict.judge(journey, pitch_at(journey, 0)).is_home()
}

expect moved(0, -10) == -10 and moved(1200, 10) == 1200
