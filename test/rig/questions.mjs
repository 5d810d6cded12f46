// Records the "Where was home?" screen of the built page. The scripts about the held chord share it.
import assert from "node:assert/strict"
import { closingChordAfter, openSong } from "./endings.mjs"
import {
  findSlider, grabSlider, letGo, pause, press, record, setClock, slideTo, standInAudio, startSong,
} from "./in_page.mjs"
import { loudestThree, names, power, shares } from "./measuring.mjs"

// This runs in the page. `heard` is "all", "voice" or "chord". Each step is a second on the audio
// clock, and then a place to hold the slider, "let go", or the words of a control to click.
async function recordSteps(heard, steps, seconds) {
  const context = standInAudio(seconds, 2)

  // Songs and replays are kept from the room. Of the singers, only the lead stands in the middle.
  let isAsking = false
  StereoPannerNode.prototype.connect = function (next) {
    const isHeard = isAsking && (heard === "all" || (this.pan.value === 0) === (heard === "voice"))
    return isHeard ? AudioNode.prototype.connect.call(this, next) : next
  }

  await startSong()
  setClock(context, () => 60)
  await findSlider()
  delete context.currentTime

  async function take(step) {
    isAsking = step !== "This is home"
    if (typeof step === "number") {
      await slideTo(step)
      await grabSlider()
    } else if (step === "let go") {
      await letGo()
    } else {
      await press(step)
    }
    await pause(20)
  }

  return record(context, steps.map(([second, step]) => [second, () => take(step)]))
}

export const toggle = "Hold the last chord"

// Returns both channels added together.
export async function recordQuestion(openTab, song, heard, steps, seconds) {
  const tab = await openSong(openTab, song)
  const { samples, peak } = await tab.run(recordSteps, heard, steps, seconds)
  assert.ok(peak < 1, `song ${song.lifts} of concert ${song.concert} clips, at ${peak}`)
  return samples
}

// After each of these endings, the held chord is the closing chord, is soft, and has no home in it.
export async function checkHeldChords(openTab, chosen) {
  let worst = 0
  for (const ending of chosen) {
    const { climb, home } = ending, song = `${names[home]} + ${climb}`
    const steps = [[0, toggle], [0.1, 0]]
    const chord = await recordQuestion(openTab, ending, "chord", steps, 1.5)
    const voice = await recordQuestion(openTab, ending, "voice", steps, 1.5)
    const loudness = power(chord, 0.1, 1.5) / power(voice, 0.1, 1.5)
    assert.ok(0.1 < loudness && loudness < 0.5, `${song}: the chord has ${loudness} of her power`)

    const heard = shares(chord, 0.1, 96, 1.4)
    const written = closingChordAfter(climb).map(tone => names[(home + climb + tone) % 12])
    assert.deepEqual(loudestThree(heard), written.sort(), song)
    assert.ok(heard[home] < 1 / 50, `${song}: home has ${heard[home]} of the chord's power`)
    worst = Math.max(worst, heard[home])
  }
  console.log(`In ${chosen.length} held chords, home had at most ${(100 * worst).toFixed(1)}%.`)
}
