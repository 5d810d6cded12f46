// Records the "Where was home?" screen of the built page. The scripts about the held chord share it.
import assert from "node:assert/strict"
import { closingChordAfter, openSong } from "./endings.mjs"
import { find, pause, startSong } from "./in_page.mjs"
import { names, power, rate, shares } from "./measuring.mjs"

// This runs in the page. `heard` is "all", "voice" or "chord". Each step is a second on the audio
// clock, and then a place to hold the slider, "let go", or the words of a control to click.
async function record(heard, steps, seconds) {
  const context = new OfflineAudioContext(2, seconds * rate, rate)
  const resume = context.resume.bind(context)
  context.resume = async () => {}
  window.AudioContext = function () { return context }

  // Songs and replays are kept from the room. Of the singers, only the lead stands in the middle.
  let isAsking = false
  StereoPannerNode.prototype.connect = function (next) {
    const isHeard = isAsking && (heard === "all" || (this.pan.value === 0) === (heard === "voice"))
    return isHeard ? AudioNode.prototype.connect.call(this, next) : next
  }

  await startSong()
  Object.defineProperty(context, "currentTime", { value: 60, configurable: true })
  const slider = await find("input[type=range]")
  delete context.currentTime

  async function take(step) {
    isAsking = step !== "This is home"
    if (typeof step === "number") {
      slider.value = step
      slider.dispatchEvent(new Event("input", { bubbles: true }))
      slider.dispatchEvent(new PointerEvent("pointerdown", { bubbles: true }))
    } else if (step === "let go") {
      slider.dispatchEvent(new PointerEvent("pointerup", { bubbles: true }))
      await find(".voice:not(.sounding)")
    } else {
      [...document.querySelectorAll("button, label")].find(it => it.textContent === step).click()
    }
    await pause(20)
  }

  for (const [second, step] of steps) context.suspend(second).then(() => take(step)).then(resume)
  const sound = await context.startRendering()
  const [left, right] = [0, 1].map(channel => sound.getChannelData(channel))
  const peakOf = samples => samples.reduce((most, sample) => Math.max(most, Math.abs(sample)), 0)
  return { peak: Math.max(peakOf(left), peakOf(right)), both: Array.from(left, (it, i) => it + right[i]) }
}

export const toggle = "Hold the last chord"

// Returns both channels added together.
export async function recordQuestion(openTab, song, heard, steps, seconds) {
  const tab = await openSong(openTab, song)
  const { peak, both } = await tab.run(record, heard, steps, seconds)
  assert.ok(peak < 1, `song ${song.lifts} of concert ${song.concert} clips, at ${peak}`)
  return both
}

// After each of these endings, the held chord is the closing chord, is soft, and has no home in it.
export async function checkHeldChords(openTab, chosen) {
  let worst = 0
  for (const ending of chosen) {
    const { climb, home } = ending, song = `${names[home]} + ${climb}`
    const steps = [[0, toggle], [0.1, 0]]
    const chord = await recordQuestion(openTab, ending, "chord", steps, 1.5)
    const voice = await recordQuestion(openTab, ending, "voice", steps, 1.5)
    const loudness = power(chord, 0.1, 1.5) / power(voice, 0.1, 1.5)
    assert.ok(0.1 < loudness && loudness < 0.5, `${song}: the chord has ${loudness} of her power`)

    const heard = shares(chord, 0.1, 96, 1.4)
    const loudest = [...names.keys()].sort((a, b) => heard[b] - heard[a]).slice(0, 3)
    const written = closingChordAfter(climb).map(tone => (home + climb + tone) % 12)
    assert.deepEqual(loudest.sort(), written.sort(), song)
    assert.ok(heard[home] < 1 / 50, `${song}: home has ${heard[home]} of the chord's power`)
    worst = Math.max(worst, heard[home])
  }
  console.log(`In ${chosen.length} held chords, home had at most ${(100 * worst).toFixed(1)}%.`)
}
