#!/usr/bin/env node
// Plays the built page's first song in Chromium, slides the voice, and checks the sound itself.
// The page tests only see which notes the page asks for.
import assert from "node:assert/strict"
import { spawn } from "node:child_process"
import { once } from "node:events"
import { mkdtempSync, readFile, rmSync } from "node:fs"
import { createServer } from "node:http"
import { tmpdir } from "node:os"
import { join } from "node:path"

const rate = 24000

// This runs in the page. An offline context takes the place of the speakers.
async function recordSong(rate) {
  const pause = ms => new Promise(done => setTimeout(done, ms))
  async function find(selector) {
    while (!document.querySelector(selector)) await pause(50)
    return document.querySelector(selector)
  }

  async function slideTo(cents) {
    const slider = await find("input[type=range]")
    slider.dispatchEvent(new PointerEvent("pointerdown", { bubbles: true }))
    slider.value = cents
    slider.dispatchEvent(new Event("input", { bubbles: true }))
    await pause(200)
  }

  async function letGo() {
    const slider = await find("input[type=range]")
    slider.dispatchEvent(new PointerEvent("pointerup", { bubbles: true }))
    await find(".voice:not(.sounding)")
  }

  const context = new OfflineAudioContext(2, 33 * rate, rate)
  const resume = context.resume.bind(context)
  const at = (second, step) => context.suspend(second).then(step).then(resume)
  context.resume = async () => {}
  window.AudioContext = function () { return context }

  const start = await find(".primary")
  start.click()
  await find(".lyrics")
  at(26, () => slideTo(-200))
  at(28, () => slideTo(1020))
  at(30, letGo)
  const sound = await context.startRendering()
  return [0, 1].map(channel => Array.from(sound.getChannelData(channel)))
}

function serveSite() {
  return createServer((request, response) => {
    const path = new URL(request.url, "http://127.0.0.1").pathname
    readFile(join(process.env.SITE, path === "/" ? "index.html" : path), (error, body) => {
      const type = path.endsWith("js") ? "text/javascript" : "text/html"
      response.writeHead(error ? 404 : 200, { "content-type": type }).end(body)
    })
  }).listen(0, "127.0.0.1").unref()
}

// Returns a function that sends one command of the DevTools protocol, and waits for its reply.
function connect(browser) {
  const waiting = []
  let unread = ""
  browser.stdio[4].setEncoding("utf8").on("data", text => {
    const pieces = text.split("\0")
    pieces[0] = unread + pieces[0]
    unread = pieces.pop()
    for (const reply of pieces.map(piece => JSON.parse(piece))) waiting[reply.id]?.(reply.result)
  })
  return (method, params, sessionId) => new Promise(resolve => {
    const id = waiting.push(resolve) - 1
    browser.stdio[3].write(JSON.stringify({ id, method, params, sessionId }) + "\0")
  })
}

async function record(address) {
  const server = serveSite()
  await once(server, "listening")
  const url = `http://127.0.0.1:${server.address().port}${address}`
  const profile = mkdtempSync(join(tmpdir(), "first-key-"))
  const browser = spawn(
    process.env.CHROME_PATH ?? "chromium",
    ["--headless", "--no-sandbox", "--remote-debugging-pipe", `--user-data-dir=${profile}`],
    { stdio: ["ignore", "ignore", "ignore", "pipe", "pipe"], timeout: 240_000 },
  )
  const send = connect(browser)
  try {
    const { targetId } = await send("Target.createTarget", { url: "about:blank" })
    const { sessionId } = await send("Target.attachToTarget", { targetId, flatten: true })
    await send("Page.navigate", { url }, sessionId)
    const call = { expression: `(${recordSong})(${rate})`, awaitPromise: true, returnByValue: true }
    const { result, exceptionDetails } = await send("Runtime.evaluate", call, sessionId)
    assert.ifError(exceptionDetails)
    return result.value
  } finally {
    send("Browser.close")
    await once(browser, "exit")
    server.close()
    rmSync(profile, { recursive: true, force: true, maxRetries: 5 })
  }
}

// The power at one frequency, over the second that begins at `from`.
function powerAt(samples, from, hertz) {
  let real = 0, imaginary = 0
  for (let i = 0; i < rate; i++) {
    const sample = samples[Math.round(from * rate) + i] * Math.sin(Math.PI * i / rate) ** 2
    real += sample * Math.cos(2 * Math.PI * hertz * i / rate)
    imaginary += sample * Math.sin(2 * Math.PI * hertz * i / rate)
  }
  return real ** 2 + imaginary ** 2
}

// The power within half a semitone of a note, and how many cents sharp it is on average.
function measure(samples, from, note) {
  const center = 440 * 2 ** ((note - 69) / 12)
  let power = 0, moment = 0
  for (let hertz = Math.ceil(center / 1.029); hertz <= center * 1.029; hertz++) {
    const share = powerAt(samples, from, hertz)
    power += share
    moment += share * 1200 * Math.log2(hertz / center)
  }
  return { power, cents: moment / power }
}

// The names of the notes that have over a twentieth of the power, from E2 up to C5.
function notesHeard(samples, from) {
  const names = ["C", "Db", "D", "Eb", "E", "F", "Gb", "G", "Ab", "A", "Bb", "B"]
  const powers = names.map(() => 0)
  for (let note = 40; note <= 72; note++) powers[note % 12] += measure(samples, from, note).power
  const total = powers.reduce((a, b) => a + b)
  return names.filter((_, i) => powers[i] > total / 20).join(" ")
}

// Concert 3 opens in G, and lifts a whole step to A.
const [left, right] = await record("/?concert=3")
const both = left.map((sample, i) => sample + right[i])
const peak = [...left, ...right].reduce((most, sample) => Math.max(most, Math.abs(sample)), 0)
assert.ok(peak > 0.2 && peak < 1, `the song should be audible and not clip, but peaks at ${peak}`)
assert.equal(notesHeard(both, 1), "G", "the opening unison")
assert.equal(notesHeard(both, 4.7), "D G B", "the home chord")
assert.equal(notesHeard(both, 23.5), "Db E A", "the closing chord")
assert.equal(notesHeard(both, 26.9), "G", "the voice, slid home")
for (const [from, note] of [[26.9, 55], [28.9, 67.2]]) {
  const { cents } = measure(both, from, note)
  assert.ok(Math.abs(cents) < 5, `the voice is ${cents} cents from where it was slid`)
}
assert.ok(both.slice(32 * rate).every(sample => Math.abs(sample) < 0.001), "silence at the end")
