#!/usr/bin/env node
// The built page waits while its sound is held up, says so, and goes on when the sound does.
import assert from "node:assert/strict"
import { withBrowser } from "./rig/browser.mjs"
import { pause, record, standInAudio, startSong } from "./rig/in_page.mjs"

// This runs in the page. The stand-in's clock stands still until it's recorded.
async function stallSong() {
  const context = standInAudio(13)
  const heading = () => document.querySelector("h2").textContent
  const look = () => [heading(), document.querySelector(".stage [role=status]").textContent]

  await startSong()
  await pause(7000)
  const stalled = look()
  await record(context)
  while (heading() === stalled[0]) await pause(50)
  const [, moving] = look()
  await pause(3000)
  return [stalled, moving, heading()]
}

// The call is over at 6.32 seconds, and the turn is from 12.44 to 14.48.
const seen = await withBrowser(async openTab => {
  const tab = await openTab("/?concert=3")
  return tab.run(stallSong)
})
assert.deepEqual(seen, [["This is home.", "Waiting for sound…"], "", "Going up…"])
