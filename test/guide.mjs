#!/usr/bin/env node
// Misses a song in the built page, records its try, and checks when the guide can be heard.
import assert from "node:assert/strict"
import { withBrowser } from "./rig/browser.mjs"
import { find, findSlider, pause, press, record, refuse, setClock, standInAudio, startSong } from "./rig/in_page.mjs"
import { measure, power, shares } from "./rig/measuring.mjs"

// This runs in the page. `heard` is "all", "guide" or "choir", and Stop is pressed at `stopAt`.
async function recordTry(heard, stopAt) {
  // The first time through is skipped. Its context refuses the replay, so the try opens another.
  const first = standInAudio(1)
  await startSong()
  setClock(first, () => 60)
  await findSlider()
  await press("Hear the voice")
  await find(".primary:enabled")
  first.resume = refuse
  await press("This is home")
  await find(".gauge")
  await pause(600)

  // Of the oscillators with a waveform of their own, only the guide is made with its note.
  const isGuide = node => node.type === "custom" && node.frequency.value !== 440
  for (const source of [OscillatorNode, AudioBufferSourceNode]) {
    const { connect } = source.prototype
    source.prototype.connect = function (next) {
      return heard === "all" || isGuide(this) === (heard === "guide") ? connect.call(this, next) : next
    }
  }

  const context = standInAudio(26, 2)
  await press("Try it with the guide")
  await find(".changes")
  const stop = () => press("Stop").then(() => find(".gauge"))
  return record(context, stopAt ? [[stopAt, stop]] : [])
}

// Concert 40 opens in C, and lifts a semitone to Db.
const [all, guide, choir, stopped] = await withBrowser(async openTab => {
  const recordings = []
  for (const [heard, stopAt] of [["all", 0], ["guide", 0], ["choir", 0], ["guide", 10]]) {
    const tab = await openTab("/?concert=40")
    const { samples, peak } = await tab.run(recordTry, heard, stopAt)
    assert.ok(peak < 1, "nothing should clip")
    recordings.push(samples)
  }
  return recordings
})

// These are in seconds. Each chord of the Db chorus lasts a number of ticks.
const [firstChorus, lastChorus, amen, closingChord] = [6.32, 14.48, 20.6, 22.13]
const tick = 0.17
const chords = [["I", 6], ["iii7", 5], ["IV", 4], ["iv6", 3], ["V7", 5], ["I", 7], ["IV/1", 2], ["I", 4]]

// The limiter holds all of the sound back by six thousandths of a second.
assert.equal(power(guide, 0, firstChorus), 0, "the guide should wait for the first chorus")
assert.equal(power(guide, amen + 0.007, 26), 0, "the guide should leave no echo in the amen")
assert.ok(power(stopped, 9, 10) > 0.01 && power(stopped, 10.4, 26) < 1e-6, "Stop should end the guide")
for (let at = firstChorus + 0.1; at < amen - 0.3; at += 0.2) {
  assert.ok(power(guide, at, at + 0.2) > 0.01, `the guide should be humming at ${at} s`)
}

const middleC = measure(guide, 15, 60)
assert.ok(shares(guide, 15, 96)[0] > 0.999 && Math.abs(middleC.cents) < 1, "the guide should only sing C")
for (const other of [48, 72, 84]) assert.ok(measure(guide, 15, other).power < middleC.power / 2)

let from = lastChorus
for (const [name, ticks] of chords) {
  const seconds = ticks * tick, where = `${name} at ${from.toFixed(2)} s`
  const [home] = shares(all, from, 96, seconds)
  const loudness = power(guide, from, from + seconds) / power(choir, from, from + seconds)
  assert.ok(home >= 0.05, `${where}: C has only ${home} of the power`)
  assert.ok(0.05 < loudness && loudness < 0.5, `${where}: the guide has ${loudness} of the choir's power`)
  from += seconds
}

for (const [from, seconds] of [[amen, 0.3], [amen, 1], [amen, 1.53], [closingChord, 1], [closingChord, 3.06]]) {
  const [home] = shares(all, from, 96, seconds)
  assert.ok(home < 0.02, `C has ${home} of the power in the amen, at ${from} s`)
}
