// Opens the built page in Chromium, and measures what it plays. The scripts beside this share it.
import assert from "node:assert/strict"
import { spawn } from "node:child_process"
import { once } from "node:events"
import { mkdtempSync, readFile, rmSync } from "node:fs"
import { createServer } from "node:http"
import { tmpdir } from "node:os"
import { join } from "node:path"

export const rate = 24000

// These three run in the page, and a script that's run there can call them.
function pause(ms) { return new Promise(done => setTimeout(done, ms)) }

async function find(selector) {
  while (!document.querySelector(selector)) await pause(50)
  return document.querySelector(selector)
}

async function startSong() {
  const start = await find(".primary")
  start.click()
  await find(".lyrics")
}

function serveSite() {
  return createServer((request, response) => {
    const path = new URL(request.url, "http://127.0.0.1").pathname
    readFile(join(process.env.SITE, path === "/" ? "index.html" : path), (error, body) => {
      const type = path.endsWith("js") ? "text/javascript" : "text/html"
      response.writeHead(error ? 404 : 200, { "content-type": type }).end(body)
    })
  }).listen(0, "127.0.0.1").unref()
}

// Returns a function that sends one command of the DevTools protocol, and waits for its reply.
function connect(browser) {
  const waiting = []
  let unread = ""
  browser.stdio[4].setEncoding("utf8").on("data", text => {
    const pieces = text.split("\0")
    pieces[0] = unread + pieces[0]
    unread = pieces.pop()
    for (const reply of pieces.map(piece => JSON.parse(piece))) waiting[reply.id]?.(reply.result)
  })
  return (method, params, sessionId) => new Promise(resolve => {
    const id = waiting.push(resolve) - 1
    browser.stdio[3].write(JSON.stringify({ id, method, params, sessionId }) + "\0")
  })
}

// Gives `work` a function that opens an address in a new tab, and calls `script` there with `args`.
// It also gets one that only opens the tab, for a test of several steps.
export async function withBrowser(work) {
  const server = serveSite()
  await once(server, "listening")
  const profile = mkdtempSync(join(tmpdir(), "first-key-"))
  const browser = spawn(
    process.env.CHROME_PATH ?? "chromium",
    ["--headless", "--no-sandbox", "--remote-debugging-pipe", `--user-data-dir=${profile}`],
    { stdio: ["ignore", "ignore", "ignore", "pipe", "pipe"], timeout: 600_000 },
  )
  const send = connect(browser)

  async function openTab({ address, bookmark = {} }) {
    const { targetId } = await send("Target.createTarget", { url: "about:blank" })
    const { sessionId } = await send("Target.attachToTarget", { targetId, flatten: true })
    const command = (method, params) => send(method, params, sessionId)
    const source = `sessionStorage.bookmark = JSON.stringify(${JSON.stringify(bookmark)})`
    await command("Page.enable", {})
    await command("Page.addScriptToEvaluateOnNewDocument", { source })
    await command("Page.navigate", { url: `http://127.0.0.1:${server.address().port}${address}` })

    async function run(script, args = []) {
      const expression = `${pause}; ${find}; ${startSong}; (${script})(${args})`
      const call = { expression, awaitPromise: true, returnByValue: true }
      const { result, exceptionDetails } = await command("Runtime.evaluate", call)
      assert.ifError(exceptionDetails)
      return result.value
    }

    return { command, run, close: () => send("Target.closeTarget", { targetId }) }
  }

  async function runInTab({ address, bookmark, script, args }) {
    const tab = await openTab({ address, bookmark })
    const value = await tab.run(script, args)
    await tab.close()
    return value
  }

  try {
    return await work(runInTab, openTab)
  } finally {
    send("Browser.close")
    await once(browser, "exit")
    server.close()
    rmSync(profile, { recursive: true, force: true, maxRetries: 5 })
  }
}

// The mean power between two times, in seconds.
export function power(samples, from, to) {
  const stretch = samples.slice(Math.round(from * rate), Math.round(to * rate))
  return stretch.reduce((sum, sample) => sum + sample ** 2, 0) / stretch.length
}

// The samples from `from` on, faded in and out.
function tapered(samples, from, seconds) {
  const start = Math.round(from * rate), length = Math.round(seconds * rate)
  return Float64Array.from({ length }, (_, i) => samples[start + i] * Math.sin(Math.PI * i / length) ** 2)
}

// The power at one frequency, by Goertzel's method.
function powerAt(stretch, hertz) {
  const turn = 2 * Math.cos(2 * Math.PI * hertz / rate)
  let last = 0, before = 0
  for (let i = 0; i < stretch.length; i++) {
    const next = stretch[i] + turn * last - before
    before = last
    last = next
  }
  return last ** 2 + before ** 2 - turn * last * before
}

// The power within half a semitone of a note, and how many cents sharp it is on average.
export const measure = (samples, from, note) => measureIn(tapered(samples, from, 1), note)

function measureIn(stretch, note) {
  const center = 440 * 2 ** ((note - 69) / 12)
  let power = 0, moment = 0
  for (let hertz = Math.ceil(center / 1.029); hertz <= center * 1.029; hertz++) {
    const share = powerAt(stretch, hertz)
    power += share
    moment += share * 1200 * Math.log2(hertz / center)
  }
  return { power, cents: moment / power }
}

export const names = ["C", "Db", "D", "Eb", "E", "F", "Gb", "G", "Ab", "A", "Bb", "B"]

// Each note's share of the power, from E2 up to `highest`, with its octaves added together.
export function shares(samples, from, highest, seconds = 1) {
  const powers = names.map(() => 0), stretch = tapered(samples, from, seconds)
  for (let note = 40; note <= highest; note++) {
    powers[note % 12] += measureIn(stretch, note).power
  }
  const total = powers.reduce((a, b) => a + b)
  return powers.map(power => power / total)
}

// The names of the notes that have over a twentieth of the power, from E2 up to C5.
export function notesHeard(samples, from) {
  const heard = shares(samples, from, 72)
  return names.filter((_, i) => heard[i] > 1 / 20).join(" ")
}
