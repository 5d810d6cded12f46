#!/usr/bin/env node
// The built page says so when the browser can't play its sound, and tries again at the next press.
import assert from "node:assert/strict"
import { withBrowser } from "./rig/browser.mjs"
import { findSlider, pause, press, record, refuse, standInAudio } from "./rig/in_page.mjs"
import { rate } from "./rig/measuring.mjs"

// This runs in the page. The first press meets `trouble`, and the second a context that works.
async function pressTwice(trouble) {
  const text = selector => [...document.querySelectorAll(selector)].map(it => it.textContent).join("")
  const look = () => ({
    heading: text("h2"),
    announced: text(".stage [role=status]"),
    hasError: document.body.textContent.includes("Something went wrong"),
    history: localStorage.getItem("history"),
  })
  async function pressAndLook() {
    await press("Hear the choir")
    await pause(1000)
    return look()
  }

  const troubles = {
    missing() { delete window.AudioContext },
    unopened() {
      window.AudioContext = function () { throw new DOMException("No", "NotSupportedError") }
    },
    unstarted() { AudioContext.prototype.resume = () => pause(100).then(refuse) },
    closed() {
      const context = new AudioContext()
      context.close()
      window.AudioContext = function () { return context }
    },
  }

  troubles[trouble]()
  const refused = await pressAndLook()

  const context = standInAudio(26)
  if (refused.heading !== "Can you hold on to one note?") return [refused]
  const allowed = await pressAndLook()
  const { samples } = await record(context)
  await findSlider()
  const opening = samples.slice(rate, 2 * rate)
  return [refused, allowed, look(), opening.some(sample => sample > 0.1)]
}

const message =
  "This browser can't play the choir's sound. Try again, or open this page in another browser."
const screen = (heading, announced = "") => ({ heading, announced, hasError: false, history: null })

await withBrowser(async openTab => {
  for (const trouble of ["missing", "unopened", "unstarted", "closed"]) {
    const tab = await openTab("/?concert=16")
    const [refused, allowed, ended, wasSung] = await tab.run(pressTwice, trouble)
    assert.deepEqual({ trouble, ...refused }, { trouble, ...screen("Can you hold on to one note?", message) })
    assert.deepEqual([allowed, ended], [screen("This is home."), screen("Where was home?")], trouble)
    assert.ok(wasSung, `${trouble}: the second press should be heard`)
  }
})
