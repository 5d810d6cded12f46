#!/usr/bin/env node
// Plays the built page's first song in Chromium, slides the voice, and checks the sound itself.
// The page tests only see which notes the page asks for.
import assert from "node:assert/strict"
import { withBrowser } from "./rig/browser.mjs"
import { grabSlider, letGo, pause, record, slideTo, standInAudio, startSong } from "./rig/in_page.mjs"
import { measure, notesHeard, rate } from "./rig/measuring.mjs"

// This runs in the page.
async function recordSong() {
  async function dragTo(cents) {
    await grabSlider()
    await slideTo(cents)
    await pause(200)
  }

  const context = standInAudio(33, 2)
  await startSong()
  return record(context, [[26, () => dragTo(-200)], [28, () => dragTo(1020)], [30, letGo]])
}

// Concert 3 opens in G, and lifts a whole step to A.
const { samples, peak } = await withBrowser(async openTab => {
  const tab = await openTab("/?concert=3")
  return tab.run(recordSong)
})
assert.ok(peak > 0.2 && peak < 1, `the song should be audible and not clip, but peaks at ${peak}`)
assert.equal(notesHeard(samples, 1), "G", "the opening unison")
assert.equal(notesHeard(samples, 4.7), "D G B", "the home chord")
assert.equal(notesHeard(samples, 23.5), "Db E A", "the closing chord")
assert.equal(notesHeard(samples, 26.9), "G", "the voice, slid home")
for (const [from, note] of [[26.9, 55], [28.9, 67.2]]) {
  const { cents } = measure(samples, from, note)
  assert.ok(Math.abs(cents) < 5, `the voice is ${cents} cents from where it was slid`)
}
assert.ok(samples.slice(32 * rate).every(sample => Math.abs(sample) < 0.001), "silence at the end")
