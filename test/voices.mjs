#!/usr/bin/env node
// Checks the notes that the built page gives to each oscillator. In a recording, the organ and the
// other parts would cover for a part that's missing, or in the wrong octave.
import assert from "node:assert/strict"
import { withBrowser } from "./rig/browser.mjs"
import { startSong } from "./rig/in_page.mjs"

// This runs in the page. It returns each oscillator's waveform, and the frequencies that it's given.
async function watchOscillators() {
  const lines = new Map()
  const { start } = AudioScheduledSourceNode.prototype
  OscillatorNode.prototype.start = function () {
    lines.set(this.frequency, { type: this.type, hertz: [] })
    start.call(this)
  }
  for (const name of ["setValueAtTime", "setTargetAtTime"]) {
    const schedule = AudioParam.prototype[name]
    AudioParam.prototype[name] = function (value, ...rest) {
      lines.get(this)?.hertz.push(value)
      return schedule.call(this, value, ...rest)
    }
  }

  await startSong()
  return [...lines.values()]
}

// These are written for the first song of concert 3, which links that have been shared still name.
const written = {
  bass: "43 43 43 43 43 43 47 48 50 50 50 43 43 43 47 49 50 52 45 45 49 50 52 52 52 45 45 45 50 45",
  tenor: "55 59 60 59 59 62 63 60 59 62 60 59 60 59 57 59 62 62 61 64 65 62 61 64 62 61 62 61 62 61",
  alto: "55 62 64 62 62 67 66 64 62 67 66 62 64 62 62 64 66 66 64 69 68 66 64 69 68 64 66 64 66 64",
  soprano: "67 67 67 67 67 71 69 67 67 71 69 67 67 67 66 69 69 69 69 73 71 69 69 73 71 69 69 69 69 69",
  lead: "55 55 55 55 55 55 55 57 57 57 57 57",
}

const [bass, tenor, alto, soprano, lead] =
  Object.values(written).map(line => line.split(" ").map(Number))

// An oscillator may be told a note more than once, so only the changes count. They're to the cent.
const tune = notes => notes.filter((note, i) => note !== notes[i - 1]).map(note => note.toFixed(2))

const lines = await withBrowser(async openTab => {
  const tab = await openTab("/?concert=3")
  return tab.run(watchOscillators)
})
const tunesOf = type => lines
  .filter(line => line.type === type)
  .map(line => tune(line.hertz.map(hertz => 69 + 12 * Math.log2(hertz / 440))))

const singers = [bass, tenor, alto, soprano].flatMap(part => [part, part, part])
const pedal = bass.map(note => note - 12)
assert.deepEqual(tunesOf("sawtooth"), [...singers, lead].map(tune))
assert.deepEqual(tunesOf("custom"), [pedal, tenor, alto, soprano].map(tune))
