#!/usr/bin/env node
// Records the built page's first song in Chromium, and checks the sound itself. The page tests
// only see which notes the page asks for.
import assert from "node:assert/strict"
import { spawn } from "node:child_process"
import { once } from "node:events"
import { mkdtempSync, readFile, rmSync } from "node:fs"
import { createServer } from "node:http"
import { tmpdir } from "node:os"
import { join } from "node:path"

const rate = 24000

// This runs in the page. An offline context takes the place of the speakers.
async function recordSong(rate) {
  const context = new OfflineAudioContext(2, 26 * rate, rate)
  context.resume = async () => {}
  window.AudioContext = function () { return context }
  while (!document.querySelector(".primary")) await new Promise(done => setTimeout(done, 50))
  document.querySelector(".primary").click()
  await new Promise(done => setTimeout(done, 200))
  const sound = await context.startRendering()
  return [0, 1].map(channel => Array.from(sound.getChannelData(channel)))
}

function serveSite() {
  return createServer((request, response) => {
    const path = new URL(request.url, "http://127.0.0.1").pathname
    readFile(join(process.env.SITE, path === "/" ? "index.html" : path), (error, body) => {
      const type = path.endsWith("js") ? "text/javascript" : "text/html"
      response.writeHead(error ? 404 : 200, { "content-type": type }).end(body)
    })
  }).listen(0, "127.0.0.1").unref()
}

// Returns a function that sends one command of the DevTools protocol, and waits for its reply.
function connect(browser) {
  const waiting = []
  let unread = ""
  browser.stdio[4].setEncoding("utf8").on("data", text => {
    const pieces = text.split("\0")
    pieces[0] = unread + pieces[0]
    unread = pieces.pop()
    for (const reply of pieces.map(piece => JSON.parse(piece))) waiting[reply.id]?.(reply.result)
  })
  return (method, params, sessionId) => new Promise(resolve => {
    const id = waiting.push(resolve) - 1
    browser.stdio[3].write(JSON.stringify({ id, method, params, sessionId }) + "\0")
  })
}

async function record(address) {
  const server = serveSite()
  await once(server, "listening")
  const url = `http://127.0.0.1:${server.address().port}${address}`
  const profile = mkdtempSync(join(tmpdir(), "first-key-"))
  const browser = spawn(
    process.env.CHROME_PATH ?? "chromium",
    ["--headless", "--no-sandbox", "--remote-debugging-pipe", `--user-data-dir=${profile}`],
    { stdio: ["ignore", "ignore", "ignore", "pipe", "pipe"], timeout: 120_000 },
  )
  const send = connect(browser)
  try {
    const { targetId } = await send("Target.createTarget", { url: "about:blank" })
    const { sessionId } = await send("Target.attachToTarget", { targetId, flatten: true })
    await send("Page.navigate", { url }, sessionId)
    const call = { expression: `(${recordSong})(${rate})`, awaitPromise: true, returnByValue: true }
    const { result, exceptionDetails } = await send("Runtime.evaluate", call, sessionId)
    assert.ifError(exceptionDetails)
    return result.value
  } finally {
    send("Browser.close")
    await once(browser, "exit")
    server.close()
    rmSync(profile, { recursive: true, force: true, maxRetries: 5 })
  }
}

// The power within a third of a semitone of a note, over the second that begins at `from`.
function power(samples, from, note) {
  const center = 440 * 2 ** ((note - 69) / 12)
  let total = 0
  for (let hertz = Math.ceil(center * 0.98); hertz <= center * 1.02; hertz++) {
    let real = 0, imaginary = 0
    for (let i = 0; i < rate; i++) {
      const sample = samples[Math.round(from * rate) + i] * Math.sin(Math.PI * i / rate) ** 2
      real += sample * Math.cos(2 * Math.PI * hertz * i / rate)
      imaginary += sample * Math.sin(2 * Math.PI * hertz * i / rate)
    }
    total += real ** 2 + imaginary ** 2
  }
  return total
}

// The names of the notes that have over a twentieth of the power, from E2 up to C5.
function notesHeard(samples, from) {
  const names = ["C", "Db", "D", "Eb", "E", "F", "Gb", "G", "Ab", "A", "Bb", "B"]
  const powers = names.map(() => 0)
  for (let note = 40; note <= 72; note++) powers[note % 12] += power(samples, from, note)
  const total = powers.reduce((a, b) => a + b)
  return names.filter((_, i) => powers[i] > total / 20).join(" ")
}

// Concert 3 opens in G, and lifts a whole step to A.
const [left, right] = await record("/?concert=3")
const both = left.map((sample, i) => sample + right[i])
const peak = [...left, ...right].reduce((most, sample) => Math.max(most, Math.abs(sample)), 0)
assert.ok(peak > 0.2 && peak < 1, `the song should be audible and not clip, but peaks at ${peak}`)
assert.equal(notesHeard(both, 1), "G", "the opening unison")
assert.equal(notesHeard(both, 4.7), "D G B", "the home chord")
assert.equal(notesHeard(both, 23.5), "Db E A", "the closing chord")
