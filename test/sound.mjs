#!/usr/bin/env node
// Plays the built page's first song in Chromium, slides the voice, and checks the sound itself.
// The page tests only see which notes the page asks for.
import assert from "node:assert/strict"
import { withBrowser } from "./rig/browser.mjs"
import { find, pause, startSong } from "./rig/in_page.mjs"
import { measure, notesHeard, rate } from "./rig/measuring.mjs"

// This runs in the page. An offline context takes the place of the speakers.
async function recordSong() {
  async function slideTo(cents) {
    const slider = await find("input[type=range]")
    slider.dispatchEvent(new PointerEvent("pointerdown", { bubbles: true }))
    slider.value = cents
    slider.dispatchEvent(new Event("input", { bubbles: true }))
    await pause(200)
  }

  async function letGo() {
    const slider = await find("input[type=range]")
    slider.dispatchEvent(new PointerEvent("pointerup", { bubbles: true }))
    await find(".voice:not(.sounding)")
  }

  const context = new OfflineAudioContext(2, 33 * rate, rate)
  const resume = context.resume.bind(context)
  const at = (second, step) => context.suspend(second).then(step).then(resume)
  context.resume = async () => {}
  window.AudioContext = function () { return context }

  await startSong()
  at(26, () => slideTo(-200))
  at(28, () => slideTo(1020))
  at(30, letGo)
  const sound = await context.startRendering()
  return [0, 1].map(channel => Array.from(sound.getChannelData(channel)))
}

// Concert 3 opens in G, and lifts a whole step to A.
const [left, right] = await withBrowser(async openTab => {
  const tab = await openTab("/?concert=3")
  return tab.run(recordSong)
})
const both = left.map((sample, i) => sample + right[i])
const peak = [...left, ...right].reduce((most, sample) => Math.max(most, Math.abs(sample)), 0)
assert.ok(peak > 0.2 && peak < 1, `the song should be audible and not clip, but peaks at ${peak}`)
assert.equal(notesHeard(both, 1), "G", "the opening unison")
assert.equal(notesHeard(both, 4.7), "D G B", "the home chord")
assert.equal(notesHeard(both, 23.5), "Db E A", "the closing chord")
assert.equal(notesHeard(both, 26.9), "G", "the voice, slid home")
for (const [from, note] of [[26.9, 55], [28.9, 67.2]]) {
  const { cents } = measure(both, from, note)
  assert.ok(Math.abs(cents) < 5, `the voice is ${cents} cents from where it was slid`)
}
assert.ok(both.slice(32 * rate).every(sample => Math.abs(sample) < 0.001), "silence at the end")
