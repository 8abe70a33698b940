#!/usr/bin/env node
// The offer's list in a Chromium whose scroll bars take up width. Those in page tests take none.
import { spawn } from "node:child_process"
import { once } from "node:events"
import { mkdtempSync, readFileSync, rmSync } from "node:fs"
import { createServer } from "node:http"
import { tmpdir } from "node:os"
import { extname, join } from "node:path"
import { setTimeout as sleep } from "node:timers/promises"

const types = { ".html": "text/html", ".js": "text/javascript", ".css": "text/css" }
const server = createServer((request, response) => {
  const path = new URL(request.url, "http://site").pathname.replace(/\/$/, "/index.html")
  try {
    const body = readFileSync(join(process.env.SITE, path))
    response.writeHead(200, { "content-type": types[extname(path)] ?? "" }).end(body)
  } catch {
    response.writeHead(404).end()
  }
})
await once(server.listen(0, "127.0.0.1"), "listening")

const profile = mkdtempSync(join(tmpdir(), "scroll-bars-"))
const chromium = spawn(
  process.env.CHROME_PATH ?? process.env.CHROME ?? "chromium",
  ["--headless", "--no-sandbox", "--remote-debugging-pipe", `--user-data-dir=${profile}`],
  { stdio: ["ignore", "ignore", "ignore", "pipe", "pipe"], timeout: 120_000 },
)

// Each message on the pipe ends with a zero byte.
const waiting = []
let unread = ""
chromium.stdio[4].setEncoding("utf8").on("data", text => {
  const messages = (unread + text).split("\0")
  unread = messages.pop()
  for (const reply of messages.map(it => JSON.parse(it))) waiting[reply.id]?.(reply)
})
chromium.on("exit", () => waiting.forEach(answer => answer({ error: "Chromium has stopped" })))

async function send(method, params, sessionId) {
  const reply = await new Promise(answer => {
    const id = waiting.push(answer) - 1
    chromium.stdio[3].write(JSON.stringify({ id, method, params, sessionId }) + "\0")
  })
  const fault = reply.error ?? reply.result.exceptionDetails
  if (fault) throw new Error(`${method}: ${JSON.stringify(fault)}`)
  return reply.result
}

// This runs in the page. It moves the sample up in 2026/27, and enters 2 Red tags died in 2025/26.
async function bringUpTheOffer() {
  async function find(selector, text = "") {
    for (let tries = 0; tries < 300; tries++) {
      await new Promise(done => setTimeout(done, 100))
      const found = [...document.querySelectorAll(selector)]
        .find(it => it.checkVisibility() && it.textContent.trim().startsWith(text))
      if (found) return found
    }
    throw new Error(`There's no ${selector} that says "${text}"`)
  }

  async function type(label, text) {
    const field = await find(`[aria-label="${label}"]`)
    field.value = text
    for (const name of ["input", "change"]) field.dispatchEvent(new Event(name, { bubbles: true }))
  }

  const click = async text => (await find("button, label, [role^=menuitem]", text)).click()
  for (const text of ["Season", "Carry the herd", "Yearly move up", "Move up 236 head"]) await click(text)
  for (const text of ["Season", "2025/26"]) await click(text)
  await type("Board date", "2025-10-01")
  for (const text of ["Red tags", "Died"]) await click(text)
  await type("How many", "2")
  await find(".offer tbody tr")
}

// So does this. It returns what's wrong with the list.
function faultsInTheList() {
  const faults = []
  const dialog = document.querySelector("dialog")
  const bar = dialog.offsetWidth - dialog.clientWidth - 2 * dialog.clientLeft
  if (bar < 15) faults.push(`the scroll bar is only ${bar} px wide`)

  const buttons = dialog.querySelector("footer").getBoundingClientRect()
  const rows = [...dialog.querySelectorAll(".offer tbody tr")]
  const numbers = rows.flatMap(row => [...row.cells].slice(-2))
  const shown = numbers.map(cell => cell.textContent.trim()).join(" ")
  if (shown !== "76 74 76 74 76 74") faults.push(`the numbers are ${shown}`)

  for (const cell of numbers) {
    const range = document.createRange()
    range.selectNodeContents(cell)
    const text = range.getBoundingClientRect()
    for (let box = cell; box !== dialog.parentElement; box = box.parentElement) {
      const left = box.getBoundingClientRect().left + box.clientLeft
      if (text.left < left - 1 || text.right > left + box.clientWidth + 1) faults.push(`${range} is cut off`)
      if (box.scrollWidth > box.clientWidth + 1 && getComputedStyle(box).overflowX !== "visible") {
        faults.push(`a ${box.localName} scrolls sideways`)
      }
    }
  }

  for (const row of rows.map(it => it.getBoundingClientRect())) {
    if (row.left < buttons.left - 0.5 || row.right > buttons.right + 0.5) faults.push("a row shows beside the buttons")
  }

  return [...new Set(faults)]
}

try {
  const { targetId } = await send("Target.createTarget", { url: "about:blank" })
  const { sessionId } = await send("Target.attachToTarget", { targetId, flatten: true })
  const run = async code => {
    const call = { expression: `(${code})()`, awaitPromise: true, returnByValue: true }
    return (await send("Runtime.evaluate", call, sessionId)).result.value
  }

  await send("Page.navigate", { url: `http://127.0.0.1:${server.address().port}/` }, sessionId)
  await run(bringUpTheOffer)
  for (const [width, height] of [[1280, 800], [1366, 650], [700, 650], [560, 650], [390, 650]]) {
    const size = { width, height, deviceScaleFactor: 1, mobile: false }
    await send("Emulation.setDeviceMetricsOverride", size, sessionId)
    await sleep(300)
    for (const fault of await run(faultsInTheList)) {
      console.error(`At ${width} by ${height}, ${fault}.`)
      process.exitCode = 1
    }
  }
} finally {
  server.close()
  await send("Browser.close").catch(() => {})
  if (chromium.exitCode === null && chromium.signalCode === null) await once(chromium, "exit")
  rmSync(profile, { recursive: true, force: true, maxRetries: 5 })
}
