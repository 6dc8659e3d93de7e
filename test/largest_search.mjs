#!/usr/bin/env node
// Tries every order of the largest board, on the built site in Chromium. A page test can't show how
// long that takes or that the page stays usable, since it runs a worker's jobs on the page's thread.
import assert from "node:assert/strict"
import { spawn } from "node:child_process"
import { once } from "node:events"
import { mkdtempSync, readFile, rmSync } from "node:fs"
import { createServer } from "node:http"
import { tmpdir } from "node:os"
import { extname, join } from "node:path"

const types = { ".html": "text/html", ".js": "text/javascript", ".wasm": "application/wasm" }
const server = createServer((request, response) => {
  const path = request.url === "/" ? "/index.html" : new URL(request.url, url).pathname
  readFile(join(process.env.SITE, path), (error, body) => {
    response.writeHead(error ? 404 : 200, { "content-type": types[extname(path)] ?? "text/plain" })
    response.end(body)
  })
}).listen(0, "127.0.0.1")
await once(server, "listening")
const url = `http://127.0.0.1:${server.address().port}/`

// Eight departments and twelve teams, with costs and usage near the limit of ten billion.
function largestFile() {
  const names = Array.from({ length: 20 }, (_, at) => (at < 8 ? `Department ${at}` : `Team ${at}`))
  const rows = names.map((name, at) => {
    if (at >= 8) return [name, "team", "", "", ...names.map(() => "")]
    const usage = (user) => ((at * 37 + 11) * (user * user + 5) % 997 + 1) * 10_000_019
    return [name, at + 1, 1e10 - at, "hours", ...names.map((_, user) => (user === at ? 0 : usage(user)))]
  })

  return [["Department", "Column", "Cost", "Measure", ...names], ...rows].join("\n")
}

// This runs in the page.
async function search(csv) {
  const pause = () => new Promise((resume) => setTimeout(resume, 20))
  const button = (label) => [...document.querySelectorAll("button")].find((it) => it.innerText.trim() === label)
  while (!button("Save CSV")) await pause()

  const files = new DataTransfer()
  files.items.add(new File([csv], "largest.csv"))
  const input = document.querySelector("input[type=file]")
  input.files = files.files
  input.dispatchEvent(new Event("change", { bubbles: true }))
  while (!button("Try every order")) await pause()

  const start = performance.now()
  let longestWait = 0
  button("Try every order").click()
  while (!document.querySelector(".ranking") && performance.now() - start < 60_000) {
    const before = performance.now()
    await pause()
    longestWait = Math.max(longestWait, performance.now() - before)
  }

  const seconds = (performance.now() - start) / 1000
  return { seconds, longestWait, verdict: document.querySelector(".verdict").innerText }
}

const profile = mkdtempSync(join(tmpdir(), "largest-search-"))
const chromium = spawn(
  process.env.CHROME_PATH ?? "chromium",
  ["--headless", "--no-sandbox", "--remote-debugging-pipe", `--user-data-dir=${profile}`],
  { stdio: ["ignore", "ignore", "ignore", "pipe", "pipe"], timeout: 120_000 },
)

// Chromium's protocol is JSON, with a zero byte after each message.
const messages = (async function* () {
  let unread = ""
  for await (const chunk of chromium.stdio[4].setEncoding("utf8")) {
    const parts = (unread + chunk).split("\0")
    unread = parts.pop()
    yield* parts.map((part) => JSON.parse(part))
  }

  throw new Error("Chromium has stopped")
})()

async function send(method, params, sessionId) {
  chromium.stdio[3].write(`${JSON.stringify({ id: 1, method, params, sessionId })}\0`)
  for (;;) {
    const { id, result, error } = (await messages.next()).value
    if (id) return result ?? assert.fail(error.message)
  }
}

try {
  const { targetId } = await send("Target.createTarget", { url: "about:blank" })
  const { sessionId } = await send("Target.attachToTarget", { targetId, flatten: true })
  await send("Page.navigate", { url }, sessionId)
  const expression = `(${search})(${JSON.stringify(largestFile())})`
  const { result } = await send("Runtime.evaluate", { expression, awaitPromise: true, returnByValue: true }, sessionId)
  const { seconds, longestWait, verdict } = result.value ?? assert.fail(result.description)
  console.log(`It took ${seconds.toFixed(1)} s, and held the page up for ${longestWait.toFixed(0)} ms at most.`)
  assert.match(verdict, /of 545,835 allowed orders[^]*The closest order/)
  assert.ok(seconds < 60 && longestWait < 2000)
} finally {
  server.close()
  server.closeAllConnections()
  if (chromium.kill()) await once(chromium, "exit")
  rmSync(profile, { recursive: true, force: true, maxRetries: 10 })
}
