// Drives the built site in Chromium, for the input that a page test can't give.
import { spawn } from "node:child_process"
import { once } from "node:events"
import fs from "node:fs"
import http from "node:http"
import os from "node:os"
import path from "node:path"
import { after } from "node:test"
import { setTimeout as sleep } from "node:timers/promises"

const types = { ".html": "text/html", ".js": "text/javascript", ".css": "text/css" }
const server = http.createServer((request, response) => {
  const file = path.join(process.env.SITE, request.url === "/" ? "index.html" : request.url)
  fs.readFile(file, (error, body) => {
    response.writeHead(error ? 404 : 200, { "content-type": types[path.extname(file)] ?? "text/plain" })
    response.end(body)
  })
})
await once(server.listen(0, "127.0.0.1"), "listening")

// Chromium ends when its pipe closes, so it can't outlive this script.
const profile = fs.mkdtempSync(path.join(os.tmpdir(), "rivulets-"))
const browser = spawn(
  process.env.CHROME_PATH || "chromium",
  ["--headless", "--no-sandbox", "--remote-debugging-pipe", `--user-data-dir=${profile}`],
  { stdio: ["ignore", "ignore", "ignore", "pipe", "pipe"] },
)

const waiting = []
let unread = ""
browser.stdio[4].setEncoding("utf8").on("data", (chunk) => {
  const messages = (unread + chunk).split("\0")
  unread = messages.pop()
  for (const reply of messages.map((it) => JSON.parse(it))) waiting[reply.id]?.(reply)
})

async function send(method, params, sessionId) {
  const reply = await new Promise((resolve) => {
    const id = waiting.push(resolve) - 1
    browser.stdio[3].write(JSON.stringify({ id, method, params, sessionId }) + "\0")
  })
  if (reply.error) throw new Error(`${method}: ${reply.error.message}`)
  return reply.result
}

after(async () => {
  send("Browser.close")
  await once(browser, "exit")
  server.close()
  fs.rmSync(profile, { recursive: true, force: true, maxRetries: 10 })
})

// A fresh page, in a window of 1440 by 900.
export async function open() {
  const { browserContextId } = await send("Target.createBrowserContext")
  await send("Browser.setDownloadBehavior", { behavior: "deny", browserContextId })
  await send("Browser.grantPermissions", { permissions: ["clipboardSanitizedWrite"], browserContextId })
  const { targetId } = await send("Target.createTarget", { url: "about:blank", browserContextId })
  const { sessionId } = await send("Target.attachToTarget", { targetId, flatten: true })

  // Each press is stamped with this, in seconds, so a slow machine doesn't change a pair's pace.
  let time = 0

  const page = {
    send: (method, params) => send(method, params, sessionId),

    // Runs a function in the page, once it has drawn what came before.
    async read(code, ...values) {
      const expression = `new Promise(requestAnimationFrame).then(() => (${code})(...${JSON.stringify(values)}))`
      const options = { awaitPromise: true, returnByValue: true, userGesture: true }
      const reply = await page.send("Runtime.evaluate", { expression, ...options })
      if (reply.exceptionDetails) throw new Error(JSON.stringify(reply.exceptionDetails))
      return reply.result.value
    },

    async settle() {
      await sleep(600)
      await page.read(() => Promise.allSettled(document.getAnimations().map((it) => it.finished)))
    },

    count: (selector) => page.read((selector) => document.querySelectorAll(selector).length, selector),

    box: (selector, text = "") => page.read((selector, text) => {
      const matches = [...document.querySelectorAll(selector)]
      return matches.find((it) => it.textContent.includes(text)).getBoundingClientRect().toJSON()
    }, selector, text),

    // `gap` is the milliseconds since the last press, and `count` is the system's count of clicks.
    async press(x, y, { gap, count = 1, slide = 0, button = "left" } = {}) {
      time = gap === undefined ? Math.max(Date.now() / 1000, time + 0.6) : time + gap / 1000
      const mouse = (type, rest) => page.send("Input.dispatchMouseEvent", { type, x, y, timestamp: time, ...rest })
      await mouse("mouseMoved")
      await mouse("mousePressed", { button, clickCount: count })
      x += slide
      if (slide) await mouse("mouseMoved", { button: "left", buttons: 1 })
      await mouse("mouseReleased", { button, clickCount: count })
    },

    async click(selector, text) {
      const box = await page.box(selector, text)
      await page.press(box.x + box.width / 2, box.y + box.height / 2)
      await page.settle()
    },

    // `rest` has what else DevTools takes for a key, such as its `text` or its editing `commands`.
    async key(key, rest) {
      await page.send("Input.dispatchKeyEvent", { type: "keyDown", key, ...rest })
      await page.send("Input.dispatchKeyEvent", { type: "keyUp", key })
    },

    async type(text) {
      for (const key of text) await page.key(key, { text: key })
    },

    async paste(text) {
      await page.read((text) => navigator.clipboard.writeText(text), text)
      await page.key("v", { commands: ["paste"] })
    },
  }

  await page.send("Emulation.setFocusEmulationEnabled", { enabled: true })
  await page.send("Emulation.setDeviceMetricsOverride", { width: 1440, height: 900, deviceScaleFactor: 1, mobile: false })
  await page.send("Page.navigate", { url: `http://127.0.0.1:${server.address().port}/` })
  while (!(await page.read(() => document.readyState === "complete" && !!document.querySelector(".print")))) {
    await sleep(100)
  }

  await page.settle()
  return page
}
