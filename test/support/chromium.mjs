// Just enough of Chromium's DevTools protocol to drive the built site, which is in $SITE.
import { spawn } from "node:child_process"
import { once } from "node:events"
import { mkdtemp, readFile, rm } from "node:fs/promises"
import { createServer } from "node:http"
import { tmpdir } from "node:os"
import { extname, join } from "node:path"
import { setTimeout as sleep } from "node:timers/promises"

const types = { ".html": "text/html", ".js": "text/javascript", ".css": "text/css" }

// An address that has no file gets an empty page, which shares the site's storage.
async function serve() {
  const server = createServer(async (request, response) => {
    const { pathname } = new URL(request.url, "http://site")
    const file = pathname === "/" ? "index.html" : pathname
    response.setHeader("content-type", types[extname(file)] ?? "text/html")
    response.end(await readFile(join(process.env.SITE, file)).catch(() => "<p>"))
  })
  await once(server.listen(0, "127.0.0.1"), "listening")
  return server
}

function connect(chromium) {
  const waiting = new Map()
  let unread = ""
  chromium.stdio[4].setEncoding("utf8").on("data", text => {
    const messages = (unread + text).split("\0")
    unread = messages.pop()
    for (const message of messages.map(JSON.parse)) waiting.get(message.id)?.(message)
  })

  return async (method, params = {}, sessionId) => {
    const id = waiting.size + 1
    chromium.stdio[3].write(JSON.stringify({ id, method, params, sessionId }) + "\0")
    const { result, error } = await new Promise(resolve => waiting.set(id, resolve))
    if (error) throw new Error(`${method}: ${error.message}`)
    return result
  }
}

// Gives `work` a function that opens a tab, in a browser that has nothing saved.
export async function withChromium(work) {
  const server = await serve()
  const profile = await mkdtemp(join(tmpdir(), "monday-"))
  const flags = ["--headless", "--remote-debugging-pipe", `--user-data-dir=${profile}`]

  // Chromium's sandbox won't start for root, as in a container.
  if (process.getuid() === 0) flags.push("--no-sandbox")
  const chromium = spawn(process.env.CHROME ?? process.env.CHROME_PATH ?? "chromium", flags, {
    stdio: ["ignore", "ignore", "ignore", "pipe", "pipe"],
    timeout: 300_000,
  })
  const send = connect(chromium)
  try {
    await work(async address => {
      const { targetId } = await send("Target.createTarget", { url: "about:blank" })
      const { sessionId } = await send("Target.attachToTarget", { targetId, flatten: true })
      const origin = `http://127.0.0.1:${server.address().port}`
      const tab = new Tab((method, params) => send(method, params, sessionId), origin)
      await tab.send("Emulation.setFocusEmulationEnabled", { enabled: true })
      await tab.resize(1280, 1200)
      await tab.visit(address)
      return tab
    })
  } finally {
    send("Browser.close")
    await once(chromium, "exit")
    server.close()
    await rm(profile, { recursive: true, maxRetries: 10 })
  }
}

class Tab {
  constructor(send, origin) {
    Object.assign(this, { send, origin })
  }

  // Runs a function in the page.
  async run(code, ...values) {
    const expression = `(${code})(...${JSON.stringify(values)})`
    const options = { expression, awaitPromise: true, returnByValue: true }
    const { result, exceptionDetails } = await this.send("Runtime.evaluate", options)
    if (exceptionDetails) throw new Error(result.description)
    return result.value
  }

  async until(condition, ...values) {
    for (const end = Date.now() + 30_000; Date.now() < end; await sleep(10)) {
      // The page may be on its way in or out.
      if (await this.run(condition, ...values).catch(() => false)) return
    }
    throw new Error(`This never became true: ${condition} ${values}`)
  }

  waitFor(selector) {
    return this.until(selector => document.querySelector(selector) !== null, selector)
  }

  async visit(address) {
    await this.run(() => (window.isLeaving = true))
    await this.send("Page.navigate", { url: this.origin + address })
    await this.until(() => !window.isLeaving && document.body?.children.length > 0)
  }

  // A phone has a touch screen, and widens its window to fit a page that's too wide.
  async resize(width, height, { isPhone = false } = {}) {
    this.isPhone = isPhone
    const screen = { width, height, deviceScaleFactor: 1, mobile: isPhone }
    await this.send("Emulation.setDeviceMetricsOverride", screen)
    await this.send("Emulation.setTouchEmulationEnabled", { enabled: isPhone })
  }

  async runOnEveryPage(code) {
    await this.send("Page.enable")
    await this.send("Page.addScriptToEvaluateOnNewDocument", { source: `(${code})()` })
  }

  texts(selector) {
    return this.run(
      selector => [...document.querySelectorAll(selector)].map(element => element.textContent),
      selector,
    )
  }

  async type(text) {
    for (const key of text) {
      await this.send("Input.dispatchKeyEvent", { type: "keyDown", key, text: key })
      await this.send("Input.dispatchKeyEvent", { type: "keyUp", key })
    }
  }

  async press(key) {
    await this.send("Input.dispatchKeyEvent", { type: "keyDown", key })
    await this.send("Input.dispatchKeyEvent", { type: "keyUp", key })
  }

  paste(text) {
    return this.run(text => {
      const clipboardData = new DataTransfer()
      clipboardData.setData("text/plain", text)
      const event = new ClipboardEvent("paste", { clipboardData, bubbles: true, cancelable: true })
      document.activeElement.dispatchEvent(event)
    }, text)
  }

  box(selector, index = 0) {
    return this.run(
      (selector, index) =>
        document.querySelectorAll(selector)[index]?.getBoundingClientRect().toJSON(),
      selector,
      index,
    )
  }

  // On a phone this is a tap. Returns false if there's no such match.
  async click(selector, index = 0) {
    const box = await this.box(selector, index)
    if (!box) return false
    const point = { x: box.x + box.width / 2, y: box.y + box.height / 2 }
    if (this.isPhone) {
      await this.send("Input.dispatchTouchEvent", { type: "touchStart", touchPoints: [point] })
      await this.send("Input.dispatchTouchEvent", { type: "touchEnd", touchPoints: [] })
    } else {
      for (const type of ["mousePressed", "mouseReleased"]) {
        await this.send("Input.dispatchMouseEvent", { type, ...point, button: "left", clickCount: 1 })
      }
    }

    await this.run(() => new Promise(requestAnimationFrame))
    return true
  }
}
