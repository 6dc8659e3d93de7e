// Serves the built site, and drives it in Chromium. A page test can't show how long something takes
// or that the page stays usable, since it runs a worker's jobs on the page's thread.
import assert from "node:assert/strict"
import { spawn } from "node:child_process"
import { once } from "node:events"
import { mkdtempSync, readFile, rmSync } from "node:fs"
import { createServer } from "node:http"
import { tmpdir } from "node:os"
import { extname, join } from "node:path"

// The ways that a connection can fail.
export const faults = {
  missing: (response) => response.writeHead(404).end(),
  dropped: (response) => response.destroy(),
  cutShort(response, headers, body) {
    response.writeHead(200, { ...headers, "content-length": body.length })
    response.write(body.subarray(0, body.length / 2), () => response.destroy())
  },
  // As a hotel's network does.
  signIn: (response) => response.writeHead(200, { "content-type": "text/html" }).end("<p>Sign in</p>"),
}

// Requests whose path matches `of` meet the fault.
export const outage = { of: null, fault: faults.missing }

const types = { ".html": "text/html", ".css": "text/css", ".js": "text/javascript", ".wasm": "application/wasm" }
const server = createServer((request, response) => {
  const path = request.url === "/" ? "/index.html" : new URL(request.url, url).pathname
  readFile(join(process.env.SITE, path), (error, body) => {
    if (error) return faults.missing(response)
    const headers = { "content-type": types[extname(path)] ?? "text/plain" }
    if (outage.of?.test(path)) return outage.fault(response, headers, body)
    response.writeHead(200, headers).end(body)
  })
}).listen(0, "127.0.0.1")
await once(server, "listening")
const url = `http://127.0.0.1:${server.address().port}/`

// These run in the page, where the functions that `inPage` is given can call them.
const pageHelpers = [
  function pause() {
    return new Promise((resume) => setTimeout(resume, 20))
  },
  function button(label) {
    return [...document.querySelectorAll("button")].find((it) => it.textContent.trim() === label)
  },
  function textOf(selector) {
    return [...document.querySelectorAll(selector)].map((it) => it.textContent).join("\n")
  },
  // The characters of these text nodes as they stand on the screen, which has to be on one line.
  // Spaces and invisible characters are left out.
  function leftToRight(nodes) {
    const range = new Range()
    const placed = nodes.flatMap((node) => [...node.data.matchAll(/[^\s\p{DI}]/gu)].map((match) => {
      range.setStart(node, match.index)
      range.setEnd(node, match.index + match[0].length)
      const { left, right } = range.getBoundingClientRect()
      return { char: match[0], x: left + right }
    }))

    return placed.sort((one, other) => one.x - other.x).map((it) => it.char).join("")
  },
  // A script can't see where the text of an option, a tooltip or a field is, so that's drawn again.
  function asSeen(element) {
    if (element.matches("option, title, input")) {
      const copy = document.body.appendChild(document.createElement("pre"))
      copy.textContent = element.matches("input") ? element.value : element.textContent
      copy.style.direction = getComputedStyle(element).direction
      const seen = asSeen(copy)
      copy.remove()
      return seen
    }

    return leftToRight(textNodes(element))
  },
  function textNodes(node) {
    return node instanceof Text ? [node] : [...node.childNodes].flatMap(textNodes)
  },
  // Waits, and says how long that took and the longest that the page was held up.
  async function until(isDone, limit = 30_000) {
    const start = performance.now()
    let longestWait = 0
    while (!isDone()) {
      const before = performance.now()
      if (before - start > limit) throw new Error(`This never came true: ${isDone}`)
      await pause()
      longestWait = Math.max(longestWait, performance.now() - before)
    }

    return { seconds: (performance.now() - start) / 1000, longestWait }
  },
  function enter(selector, value) {
    const field = document.querySelector(selector)
    field.value = value
    for (const kind of ["input", "change"]) field.dispatchEvent(new Event(kind, { bubbles: true }))
  },
  async function chooseFile(csv, name) {
    await until(() => button("Open CSV"))

    // Unless a key has been pressed, Stet declines any question that follows.
    button("Open CSV").dispatchEvent(new Event("keydown", { bubbles: true }))
    const files = new DataTransfer()
    files.items.add(new File([csv], name))
    const input = document.querySelector("input[type=file]")
    input.files = files.files
    input.dispatchEvent(new Event("change", { bubbles: true }))
  },
  async function openFile(csv) {
    await chooseFile(csv, "board.csv")
    await until(() => textOf(".toast").includes("Opened"))
  },
]

const profile = mkdtempSync(join(tmpdir(), "cost-board-chromium-"))
const chromium = spawn(
  process.env.CHROME_PATH ?? "chromium",
  ["--headless", "--no-sandbox", "--window-size=1400,1000", "--remote-debugging-pipe", `--user-data-dir=${profile}`],
  { stdio: ["ignore", "ignore", "pipe", "pipe", "pipe"], timeout: 300_000 },
)

// Its helpers can outlive it, and go on writing to the profile. They all hold this pipe open.
const allEnded = once(chromium.stderr.resume(), "end")

// Chromium's protocol is JSON, with a zero byte after each message.
const messages = (async function* () {
  let unread = ""
  for await (const chunk of chromium.stdio[4].setEncoding("utf8")) {
    const parts = (unread + chunk).split("\0")
    unread = parts.pop()
    yield* parts.map((part) => JSON.parse(part))
  }

  throw new Error("Chromium has stopped")
})()

async function send(method, params, sessionId) {
  chromium.stdio[3].write(`${JSON.stringify({ id: 1, method, params, sessionId })}\0`)
  for (;;) {
    const { id, result, error } = (await messages.next()).value
    if (id) return result ?? assert.fail(error.message)
  }
}

// Opens the site with nothing saved, and returns a function that runs another in its page.
export async function openSite() {
  const { browserContextId } = await send("Target.createBrowserContext")
  const { targetId } = await send("Target.createTarget", { url: "about:blank", browserContextId })
  const { sessionId } = await send("Target.attachToTarget", { targetId, flatten: true })
  await send("Page.navigate", { url }, sessionId)
  return async function inPage(work, ...values) {
    const expression = `{ ${pageHelpers.join("\n")}; (${work})(...${JSON.stringify(values)}) }`
    const reply = await send("Runtime.evaluate", { expression, awaitPromise: true, returnByValue: true }, sessionId)
    return reply.exceptionDetails ? assert.fail(reply.exceptionDetails.exception.description) : reply.result.value
  }
}

export async function stop() {
  server.close()
  server.closeAllConnections()
  chromium.kill()
  await allEnded
  rmSync(profile, { recursive: true, force: true, maxRetries: 10 })
}
