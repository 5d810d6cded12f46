// The lead, when she sings outside a score.
import ./pitch { Pitch }
import ./sound/speakers { Speakers }

const breath = 1600ms

pub var note: Pitch? = none

// She doesn't run out of breath while a finger or the mouse is on the slider.
var is_grabbed = false

pub action sing(pitch: Pitch) {
  restart if running

  claim before Speakers.hold(held) { held == pitch }

  @note = pitch
  Speakers.hold(pitch)
  await until not @is_grabbed
  await sleep(breath)
  @note = none
  Speakers.hush()
}

pub fn grab() { @is_grabbed = true }

pub fn let_go() { @is_grabbed = false }

pub fn stop() {
  sing.stop()
  if @note is not none { Speakers.hush() }
  @note = none
  @is_grabbed = false
}

// A button that's let go in another window is never reported.
task let_go_on_leaving {
  loop {
    await Window.wait_for(["blur"])
    let_go()
  }
}
