// All of the page's sound goes through this port, so that a test can listen in.
import browser
import ../pitch { Pitch }
import ../voicing { Part }
import ./band
import ./hum
import ./patch { Church, Patch }
import ./score { HeldChord, Score }
import ./voice { Voice }

// Only one thing sounds at a time, so each sound ends whatever came before it. A held chord is part
// of the lead's sound.
pub port Speakers {
  play(score: Score)

  // How far the score has got, or none if the browser couldn't play it. This stands still while the
  // sound is held up. `elapsed` is the page's time since `play`, for speakers with no clock of
  // their own, such as a test's.
  progress(elapsed: Duration) -> Duration?

  // The lead holds a note, or slides to it if she's holding another.
  hold(pitch: Pitch)

  // The choir holds a chord under the lead's note until that ends, or leaves her alone if it's
  // given none. A chord that's already being held carries on, and there's no chord without her.
  accompany(chord: HeldChord?)
  hush()
}

// A browser only allows sound after a click or a key press, so the first note makes this.
var church: Church? = none
var sounding: Patch? = none
var soloist: Voice? = none

// The held chord has a patch of its own, since the filter that keeps home out of it would make the
// lead dip as she slid past the answer.
var backing: Patch? = none

// When the score that's playing began, on the audio clock.
var score_start: F64? = none

pub data WebAudio {}

pub WebAudio is Speakers {
  fn play(self, score: Score) { start_choir(score) }
  fn progress(self, _elapsed: Duration) -> Duration? { time_played() }
  fn hold(self, pitch: Pitch) { slide_soloist(pitch) }

  fn accompany(self, chord: HeldChord?) {
    if chord is some(held) { start_backing(held) } else { end_backing() }
  }

  fn hush(self) { silence() }
}

fn silence() {
  end_backing()
  if @sounding is some(patch) { patch.silence() }
  @sounding = none
  @soloist = none
  @score_start = none
}

fn time_played() -> Duration? {
  Duration.from_float_seconds((try @church).context.current_time - (try @score_start))
}

fn fresh_patch() -> Patch? {
  silence()
  if @church is none { @church = open_church() }
  room = try @church
  wake(room.context)
  Patch(room)
}

fn open_church() -> Church? {
  if not window.supports("AudioContext") { return none }
  context = AudioContext() catch _ { return none }
  Church(context)
}

// A phone suspends the page's sound when it takes a call. Sound that's only held up keeps this
// waiting, but a refusal fails it, and then the next sound starts over with a new context.
action wake(context: AudioContext) {
  restart if running

  await context.resume() catch _ {
    silence()
    @church = none
    await context.close() catch _ {}
  }
}

// The whole performance is scheduled at once, so a busy page can't make the choir stumble.
fn start_choir(score: Score) {
  var patch = fresh_patch() else return
  sections = Part.all.map(part => Voice(edit patch, voice.character(part)))
  lead = Voice(edit patch, voice.lead)
  start = patch.context.current_time
  for entry in score.entries {
    (from, to) = (start + entry.from, start + entry.to)
    for i, sung in entry.parts { sections[i].sing(sung, entry.word, entry.vowel, from, to) }
    if entry.lead is some(held) { lead.sing(held, "", :oh, from, to) }
    if entry.muted is some(class) { patch.mute(class, from) }
  }

  if score.hum() is some(held) { hum.sing(edit patch, held, start) }
  band.play_organ(edit patch, score, start)
  band.clap(patch, score, start)
  band.shake_tambourine(patch, score, start)
  @sounding = patch
  @score_start = start
}

fn slide_soloist(pitch: Pitch) {
  if @soloist is some(soloist) and @sounding is some(patch) {
    soloist.shape(pitch, :oh, patch.context.current_time, 0.025)
  } else {
    start_soloist(pitch)
  }
}

fn start_soloist(pitch: Pitch) {
  var patch = fresh_patch() else return
  lead = Voice(edit patch, voice.lead)
  lead.come_in(pitch, :oh, patch.context.current_time)
  @soloist = lead
  @sounding = patch
}

// This leaves the choir about a quarter of the lead's power.
const backing_volume = 0.36

fn start_backing(chord: HeldChord) {
  if @soloist is none or @backing is not none { return }
  var patch = Patch(@church else return)
  patch.output.gain.value = backing_volume
  sections = Part.all.map(part => Voice(edit patch, voice.character(part)))
  now = patch.context.current_time
  for i, sung in chord.parts { sections[i].come_in(sung, chord.vowel, now) }
  if chord.muted is some(class) { patch.mute(class, now) }
  @backing = patch
}

fn end_backing() {
  if @backing is some(patch) { patch.silence() }
  @backing = none
}
