// Serves the built site, and drives it in Chromium by the DevTools protocol.
import { spawn } from "node:child_process"
import { once } from "node:events"
import { mkdtemp, readFile, rm } from "node:fs/promises"
import { createServer } from "node:http"
import { tmpdir } from "node:os"
import { extname, join } from "node:path"
import { setTimeout as sleep } from "node:timers/promises"

const types = { ".html": "text/html", ".js": "text/javascript", ".css": "text/css" }

async function serve(site) {
  const server = createServer(async (request, response) => {
    const path = new URL(request.url, "http://site").pathname.replace(/\/$/, "/index.html")
    const body = await readFile(join(site, path)).catch(() => null)
    response.writeHead(body ? 200 : 404, { "content-type": types[extname(path)] ?? "text/plain" })
    response.end(body)
  })
  await once(server.listen(0, "127.0.0.1"), "listening")
  return server
}

// Returns a function that sends a command to the browser, and waits for its result.
function connect(browser) {
  const waiting = new Map()
  let lastId = 0
  let unread = ""
  browser.stdio[4].setEncoding("utf8").on("data", (chunk) => {
    const messages = (unread + chunk).split("\0")
    unread = messages.pop()
    for (const reply of messages.map((text) => JSON.parse(text))) waiting.get(reply.id)?.(reply)
  })

  return async (method, params, sessionId) => {
    const id = ++lastId
    browser.stdio[3].write(JSON.stringify({ id, method, params, sessionId }) + "\0")
    const { result, error } = await new Promise((resolve) => waiting.set(id, resolve))
    if (error) throw new Error(`${method}: ${error.message}`)
    return result
  }
}

async function openTab(send, origin) {
  const { targetId } = await send("Target.createTarget", { url: "about:blank" })
  const { sessionId } = await send("Target.attachToTarget", { targetId, flatten: true })
  const tab = {
    send: (method, params) => send(method, params, sessionId),
    visit: (address) => tab.send("Page.navigate", { url: origin + address }),

    // Calls a function in the page.
    async run(action, ...args) {
      const expression = `(${action})(...${JSON.stringify(args)})`
      const { result, exceptionDetails } = await tab.send("Runtime.evaluate", { expression, returnByValue: true })
      if (exceptionDetails) throw new Error(result.description)
      return result.value
    },

    // Waits until the page has an element that matches and holds this text.
    async waitFor(selector, text = "") {
      const isThere = (selector, text) =>
        [...document.querySelectorAll(selector)].some((element) => element.textContent.includes(text))
      for (const deadline = Date.now() + 30_000; Date.now() < deadline; await sleep(50)) {
        if (await tab.run(isThere, selector, text)) return
      }
      throw new Error(`no ${selector} came with "${text}"`)
    },

    async click(selector, text = "") {
      await tab.waitFor(selector, text)
      await tab.run((selector, text) => {
        [...document.querySelectorAll(selector)].find((element) => element.textContent.includes(text)).click()
      }, selector, text)
    },

    async type(selector, value) {
      await tab.waitFor(selector)
      await tab.run((selector, value) => {
        const field = document.querySelector(selector)
        field.value = value
        field.dispatchEvent(new Event("input", { bubbles: true }))
      }, selector, value)
    },

    async hover(selector) {
      const { x, y } = await tab.run((selector) => document.querySelector(selector).getBoundingClientRect().toJSON(), selector)
      await tab.send("Input.dispatchMouseEvent", { type: "mouseMoved", x: x + 5, y: y + 5 })
    },
  }
  await tab.send("Emulation.setDeviceMetricsOverride", { width: 1280, height: 800, deviceScaleFactor: 1, mobile: false })
  return tab
}

// Runs `steps` with a tab of a fresh browser, and then closes it.
export async function withTab(steps) {
  const server = await serve(process.env.SITE)
  const profile = await mkdtemp(join(tmpdir(), "game-night-"))
  const flags = ["--headless", "--disable-background-networking", "--remote-debugging-pipe"]

  // Chromium's own sandbox doesn't work for root, and it's only shown this site.
  if (process.getuid() === 0) flags.push("--no-sandbox")
  const browser = spawn(process.env.CHROME_PATH ?? "chromium", [...flags, `--user-data-dir=${profile}`], {
    stdio: ["ignore", "ignore", "ignore", "pipe", "pipe"],
    timeout: 300_000,
  })
  const [send, exited] = [connect(browser), once(browser, "exit")]
  try {
    await steps(await openTab(send, `http://127.0.0.1:${server.address().port}`))
  } finally {
    send("Browser.close")
    await exited
    server.close()
    await rm(profile, { recursive: true, maxRetries: 10 })
  }
}
