#!/usr/bin/env node
// In every scene of the built page, and on screens of every shape, no words overlap or are cut off.
import assert from "node:assert/strict"
import { withBrowser } from "./rig/browser.mjs"
import { find, pause, press, refuse, setClock, slideTo, standInAudio } from "./rig/in_page.mjs"

// Common sizes, and those on either side of a change of layout.
const sizes = [
  [320, 568], [320, 900], [360, 640], [360, 641], [360, 740], [375, 667], [390, 664], [390, 844],
  [414, 896], [414, 897], [560, 568], [568, 568], [600, 640], [640, 700], [768, 1024], [800, 1280], [896, 1100],
  [897, 1100], [1080, 1920], [320, 2000],
]
const screens = sizes.flatMap(([short, long]) => [[short, long], [long, short]])

// This runs in the page, and lists the words that can't be read.
function misprints() {
  scrollTo(0, 0)
  const lines = []
  const texts = document.createTreeWalker(document.body, NodeFilter.SHOW_TEXT)
  while (texts.nextNode()) {
    const node = texts.currentNode, owner = node.parentElement, words = node.data.trim()
    if (!words || !owner.checkVisibility({ opacityProperty: true })) continue
    const range = new Range()
    range.selectNode(node)

    // A line's box is taller than its letters.
    const reach = 0.45 * parseFloat(getComputedStyle(owner).fontSize)
    for (const { left, right, top, height } of range.getClientRects()) {
      const middle = top + height / 2
      lines.push({ words, owner, left, right, top: middle - reach, bottom: middle + reach })
    }
  }

  const meets = (a, b) =>
    Math.min(a.right, b.right) - Math.max(a.left, b.left) > 0.5 &&
    Math.min(a.bottom, b.bottom) - Math.max(a.top, b.top) > 0.5
  const leaves = (line, box) =>
    Math.max(box.left - line.left, line.right - box.right, box.top - line.top, line.bottom - box.bottom) > 0.5

  // Whatever has a background or an edge has to hold its own words, and keep clear of the rest.
  // Only the steps lie behind other words, such as the lyrics.
  const frames = [...document.querySelectorAll("body :not(svg *, .gauge > *)")].filter(element => {
    const { backgroundColor, borderTopWidth, overflow } = getComputedStyle(element)
    const isFrame = backgroundColor !== "rgba(0, 0, 0, 0)" || borderTopWidth !== "0px" || overflow !== "visible"
    return (isFrame || element.matches(".page")) && lines.some(line => element.contains(line.owner))
  })

  const found = []
  for (const [i, line] of lines.entries()) {
    for (const other of lines.slice(0, i)) {
      if (meets(line, other)) found.push(`"${line.words}" is printed over "${other.words}"`)
    }
    for (const frame of frames) {
      const box = frame.getBoundingClientRect(), name = frame.classList[0] ?? frame.localName
      if (frame.contains(line.owner)) {
        if (leaves(line, box)) found.push(`"${line.words}" spills out of its ${name}`)
      } else if (meets(line, box) && !frame.matches(".stair")) {
        found.push(`"${line.words}" runs into the ${name}`)
      }
    }
  }

  // A select draws its own words, and cuts them off if it's squeezed.
  for (const select of document.querySelectorAll("select")) {
    const given = select.offsetWidth
    select.style.cssText = "flex: none; width: max-content; max-width: none"
    if (select.offsetWidth > given + 1) found.push(`"${select.selectedOptions[0].text}" is squeezed`)
    select.style.cssText = ""
  }

  const { scrollWidth, clientWidth } = document.documentElement
  return scrollWidth > clientWidth ? [...found, "the page scrolls sideways"] : found
}

// This runs in the page. The sound stands still, at `audio.played` seconds after it last began.
function fakeAudio() {
  const context = standInAudio(1)
  window.audio = { played: 0, isRefused: false }
  context.resume = async () => {
    audio.played = 0
    if (audio.isRefused) await refuse()
  }
  setClock(context, () => audio.played)
}

// So does this, which takes one of the steps below.
async function take({ press: words, slideTo: cents, waitFor: selector, ...changes }) {
  Object.assign(audio, changes)
  if (words) await press(words)
  if (cents !== undefined) await slideTo(cents)

  // The page asks how far the sound has got at least four times a second.
  await pause(changes.played ? 300 : 50)
  if (selector) await find(selector)
}

const look = scene => ({ scene })
const hear = { press: "Hear the choir" }, tryAgain = { press: "Try it with the guide" }
const message = { waitFor: ".notice p" }
const answer = cents => [{ played: 70 }, { slideTo: cents }, { press: "This is home" }]

// Each visit is an address, the answers that its tab has given to that concert, and its steps.
const visits = [
  ["/?concert=16", [], [
    look("the first song"), { isRefused: true }, hear, message, look("no sound"),
    { isRefused: false }, hear, look("the call"), message, look("held up"),
    { played: 70 }, look("the question"), { slideTo: 1200 }, look("the top of the slider"),
    { press: "This is home" }, look("a result"),
    tryAgain, { played: 8 }, look("a guided chorus"), { played: 13 }, look("a guided turn"),
    { played: 22 }, look("the amen"), ...answer(700), look("a result that isn't counted"),
  ]],
  // After a climb of one, the first key and the last are close together.
  ["/?concert=40", [], [
    hear, ...answer(0), look("one semitone"),
    ...[-700, -300, 200, 500].flatMap(cents => [tryAgain, ...answer(cents), look(`one semitone, ${cents}`)]),
  ]],
  // Five lifts make the narrowest steps, and this song's keys have the widest names.
  ["/?concert=3", [6000, 6000, 6000, 6000], [
    look("the last song"), hear, { played: 50 }, look("the last chorus"),
    ...answer(-950), look("five lifts"), { played: 2 }, look("the replay"),
    tryAgain, { played: 50 }, look("a guided last chorus"), ...answer(0), look("five lifts again"),
    { isRefused: true }, tryAgain, message, look("no sound for a try"),
    { press: "See how you did" }, look("a finale"),
  ]],
  ["/?concert=16", [6300, 6000, 6600, 6000, 6900], [look("another finale")]],
  ["/?concert=16.", [], [look("a damaged link")]],
  ["/?practice", [], [
    look("practice"), hear, { played: 70 }, look("practice's question"),
    ...answer(0), look("practice's result"),
  ]],
]

const found = new Map()
await withBrowser(async openTab => {
  for (const [address, answers, steps] of visits) {
    const number = Number(address.match(/\d+/)) || 1
    const tab = await openTab(address, { number, answers })
    await tab.command("Emulation.setEmulatedMedia", { features: [{ name: "prefers-reduced-motion", value: "reduce" }] })
    await tab.run(fakeAudio)
    await tab.run(take, { waitFor: ".primary" })
    for (const step of steps) {
      if (!step.scene) {
        await tab.run(take, step)
        continue
      }
      for (const [width, height] of screens) {
        await tab.command("Emulation.setDeviceMetricsOverride", { width, height, deviceScaleFactor: 1, mobile: false })
        for (const misprint of await tab.run(misprints)) {
          const key = `${step.scene}: ${misprint}`
          found.set(key, new Set(found.get(key)).add(`${width}x${height}`))
        }
      }
    }
  }
})

assert.ok(found.size === 0, [...found].map(([key, where]) => `${key}, at ${[...where].join(" ")}`).join("\n"))
