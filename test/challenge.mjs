#!/usr/bin/env node
// If the browser refuses the clipboard, the built page shows the challenge's link, and leaves it up.
// A page test's clipboard never refuses.
import assert from "node:assert/strict"
import { withBrowser } from "./rig/browser.mjs"
import { pause, press, refuse } from "./rig/in_page.mjs"

// This runs in the page.
async function challenge() {
  navigator.clipboard.writeText = refuse
  await press("Challenge a friend")
  const screens = []
  for (const ms of [1000, 15_000]) {
    await pause(ms)
    screens.push(document.body.innerText)
  }
  return { origin: location.origin, screens }
}

const { origin, screens } = await withBrowser(async openTab => {
  const tab = await openTab("/?concert=16", { number: 16, answers: Array(5).fill(6000) })
  return tab.run(challenge)
})

for (const screen of screens) {
  assert.ok(screen.split("\n").includes(`Send them this link: ${origin}/?concert=16`), screen)
  assert.doesNotMatch(screen, /copied/)
}
