// Opens the built page in Chromium, and runs scripts in it.
import assert from "node:assert/strict"
import { spawn } from "node:child_process"
import { once } from "node:events"
import { mkdtempSync, readFile, rmSync } from "node:fs"
import { createServer } from "node:http"
import { tmpdir } from "node:os"
import { join } from "node:path"
import * as inPage from "./in_page.mjs"
import { rate } from "./measuring.mjs"

const prelude = `const rate = ${rate}; ${Object.values(inPage).join("; ")}`

function serveSite() {
  return createServer((request, response) => {
    const path = new URL(request.url, "http://127.0.0.1").pathname
    readFile(join(process.env.SITE, path === "/" ? "index.html" : path), (error, body) => {
      const type = path.endsWith("js") ? "text/javascript" : "text/html"
      response.writeHead(error ? 404 : 200, { "content-type": type }).end(body)
    })
  }).listen(0, "127.0.0.1").unref()
}

// Returns a function that sends one command of the DevTools protocol, and waits for its reply.
function connect(browser) {
  const waiting = []
  let unread = ""
  browser.stdio[4].setEncoding("utf8").on("data", text => {
    const pieces = text.split("\0")
    pieces[0] = unread + pieces[0]
    unread = pieces.pop()
    for (const reply of pieces.map(piece => JSON.parse(piece))) waiting[reply.id]?.(reply.result)
  })
  return (method, params, sessionId) => new Promise(resolve => {
    const id = waiting.push(resolve) - 1
    browser.stdio[3].write(JSON.stringify({ id, method, params, sessionId }) + "\0")
  })
}

// A line of script that stores a bookmark, as site/src/bookmark.stet has it.
function storing({ number, answers }) {
  return `sessionStorage.bookmark = '${JSON.stringify({ stet_version: 2, number, answers: [[number, answers]] })}'`
}

// Gives `work` the function `openTab`, and closes the browser afterward.
export async function withBrowser(work) {
  const server = serveSite()
  await once(server, "listening")
  const profile = mkdtempSync(join(tmpdir(), "first-key-"))
  const browser = spawn(
    process.env.CHROME_PATH ?? "chromium",
    ["--headless", "--no-sandbox", "--remote-debugging-pipe", `--user-data-dir=${profile}`],
    { stdio: ["ignore", "ignore", "ignore", "pipe", "pipe"], timeout: 600_000 },
  )
  const send = connect(browser)
  let lastTab

  // Opens an address in a new tab, in place of the last one. With a `bookmark`, the tab has already
  // given its `answers` to the concert of its `number`.
  async function openTab(address, bookmark) {
    if (lastTab) await send("Target.closeTarget", { targetId: lastTab })
    const { targetId } = await send("Target.createTarget", { url: "about:blank" })
    lastTab = targetId
    const { sessionId } = await send("Target.attachToTarget", { targetId, flatten: true })
    const command = (method, params) => send(method, params, sessionId)
    await command("Page.enable", {})
    if (bookmark) await command("Page.addScriptToEvaluateOnNewDocument", { source: storing(bookmark) })
    await command("Page.navigate", { url: `http://127.0.0.1:${server.address().port}${address}` })

    // Calls `script` in the page. Of the names outside it, it can use `rate` and in_page.mjs's.
    async function run(script, ...args) {
      const expression = `(() => { ${prelude}; return (${script})(...${JSON.stringify(args)}) })()`
      const call = { expression, awaitPromise: true, returnByValue: true }
      const { result, exceptionDetails } = await command("Runtime.evaluate", call)
      assert.ifError(exceptionDetails)
      return result.value
    }

    return { command, run }
  }

  try {
    return await work(openTab)
  } finally {
    send("Browser.close")
    await once(browser, "exit")
    server.close()
    rmSync(profile, { recursive: true, force: true, maxRetries: 5 })
  }
}
