#!/usr/bin/env node
// Records the sliding voice and the held chord in the built page, together and apart.
import assert from "node:assert/strict"
import { withBrowser } from "./rig/browser.mjs"
import { endings } from "./rig/endings.mjs"
import { measure, names, notesHeard, power, shares } from "./rig/measuring.mjs"
import { checkHeldChords, recordQuestion, toggle } from "./rig/questions.mjs"

const silence = 1e-6
const isSame = (samples, others) => samples.every((sample, i) => Math.abs(sample - others[i]) < 1e-3)

// Concert 16's first song is C + 3 = Eb.
async function checkSliding(openTab) {
  const record = (heard, steps) => recordQuestion(openTab, { concert: 16, lifts: 1 }, heard, steps, 34)
  const start = [[0.1, 0], [1.5, "let go"], [4, toggle], [5, -100]]
  const drag = [[8, -150], [10, -200], [14, -170], [18, -100]]
  const end = [[25, "let go"], [28, -100], [29, "This is home"], [31, "Home"], [32, "Yours"], [33, "Last key"]]
  const steps = [...start, ...drag, ...end]
  const [all, voice, chord] = [await record("all", steps), await record("voice", steps), await record("chord", steps)]

  assert.equal(power(chord, 0, 5), 0, "the chord should wait for the switch and the voice")
  assert.ok(power(all, 0.5, 1.5) > 0.01 && power(all, 4, 5) < silence, "switching should make no sound")
  assert.ok(power(chord, 5, 5.2) > 0.002, "the chord should begin with the voice")
  const { cents, power: sung } = measure(all, 5.3, 62)
  assert.ok(Math.abs(cents) < 5, `the voice is ${cents} cents from D`)
  for (const note of [63, 67, 70]) assert.ok(measure(all, 5.3, note).power < sung / 2, "she should be on top")

  // A note's vibrato spills into the one below it, so the bass is the lowest peak from E2 up.
  const powers = Array.from({ length: 24 }, (_, i) => measure(chord, 5.3, 40 + i).power)
  const bass = 40 + powers.findIndex((it, i) => it > sung / 1000 && it > powers[i + 1])
  assert.equal(bass, 51, "Eb should be in the bass")
  for (let at = 5; at < 25; at++) {
    const loudness = power(chord, at, at + 1) / power(voice, at, at + 1)
    assert.ok(0.1 < loudness && loudness < 0.5, `the chord has ${loudness} of her power at ${at} s`)
    assert.equal(notesHeard(chord, at), "Eb G Bb", `the chord at ${at} s`)
  }

  assert.ok(isSame(chord, await record("chord", [...start, ...end])), "sliding shouldn't touch the chord")
  assert.ok(power(all, 26.5, 28) < silence, "letting go should end both")
  assert.ok(power(chord, 28.2, 29) > 0.002 && power(chord, 30.5, 34) < silence, "answering should end the chord")
}

// Its third is C + 6 = Gb. She's slid home, where the chord's filter would show if it touched her.
async function checkSwitching(openTab) {
  const record = (heard, steps) => recordQuestion(openTab, { concert: 16, lifts: 3 }, heard, steps, 9)
  const steps = [[0, toggle], [0.5, -600], [2, toggle], [4, toggle], [6, "Lost it? Start this song again"]]
  const [voice, chord] = [await record("voice", steps), await record("chord", steps)]
  const alone = await record("voice", steps.filter(([, step]) => step !== toggle))

  assert.ok(power(voice, 1, 6) > 0.01 && isSame(voice, alone), "the switch shouldn't touch the voice")
  for (const at of [0.8, 4.3]) {
    // The only Db is the sopranos', which is above the range of notesHeard.
    const heard = shares(chord, at, 81)
    assert.deepEqual(names.filter((_, i) => heard[i] > 1 / 20), ["Db", "Gb", "Bb"], `the chord at ${at} s`)
  }
  assert.ok(power(chord, 2.2, 2.5) < power(chord, 1, 2) / 30, "only an echo should outlast the switch")
  assert.ok(power(chord, 3.5, 4) < silence && power(chord, 4, 4.2) > 0.002, "the chord should come back at once")
  assert.ok(power(voice, 7.5, 9) + power(chord, 7.5, 9) < silence, "starting again should end both")
}

await withBrowser(async openTab => {
  await checkSliding(openTab)
  await checkSwitching(openTab)

  // Home would be the last key's fifth after 5 and its third after 8.
  await checkHeldChords(openTab, endings.filter(({ climb, home }) => [5, 8].includes(climb) && [0, 9].includes(home)))
})
