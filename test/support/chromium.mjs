// Drives the built page in Chromium, for what a page test can't set up or see.
import { spawn } from "node:child_process"
import { mkdtempSync, readFileSync, rmSync } from "node:fs"
import { createServer } from "node:http"
import { tmpdir } from "node:os"
import { extname, join } from "node:path"
import { setTimeout as sleep } from "node:timers/promises"

const types = { ".html": "text/html", ".js": "text/javascript", ".svg": "image/svg+xml" }

async function serveSite() {
  const server = createServer((request, response) => {
    const path = new URL(request.url, "http://site").pathname.replace(/\/$/, "/index.html")
    try {
      const body = readFileSync(join(process.env.SITE, path))
      response.writeHead(200, { "content-type": types[extname(path)] }).end(body)
    } catch {
      response.writeHead(404).end()
    }
  })

  await new Promise(resolve => server.listen(0, "127.0.0.1", resolve))
  return server
}

// Returns a function that sends one command of the DevTools protocol, and gives its answer.
function connect(child) {
  const waiting = new Map()
  let lastId = 0, unread = ""
  child.stdio[4].setEncoding("utf8").on("data", chunk => {
    const messages = (unread + chunk).split("\0")
    unread = messages.pop()
    for (const message of messages.map(text => JSON.parse(text))) {
      waiting.get(message.id)?.(message)
      waiting.delete(message.id)
    }
  })

  return async (method, params = {}, sessionId) => {
    const id = ++lastId
    child.stdio[3].write(JSON.stringify({ id, method, params, sessionId }) + "\0")
    const { result, error } = await new Promise(resolve => waiting.set(id, resolve))
    if (error) throw new Error(`${method}: ${error.message}`)
    return result
  }
}

// Runs `steps` in a browser that has nothing saved.
export async function withBrowser(steps, flags = []) {
  const server = await serveSite()
  const profile = mkdtempSync(join(tmpdir(), "hedges-"))

  // Chromium's own sandbox doesn't start for root.
  const sandbox = process.getuid() === 0 ? ["--no-sandbox"] : []
  const usual = ["--headless", "--remote-debugging-pipe", "--force-prefers-reduced-motion"]
  const child = spawn(
    process.env.CHROME_PATH ?? "chromium",
    [...usual, `--user-data-dir=${profile}`, ...sandbox, ...flags],
    { stdio: ["ignore", "ignore", "ignore", "pipe", "pipe"] },
  )

  const exited = new Promise(resolve => child.on("close", resolve))
  const browser = new Browser(connect(child), `http://127.0.0.1:${server.address().port}`)
  try {
    await steps(browser)
  } finally {
    await browser.send("Browser.close")
    await exited
    server.close()
    rmSync(profile, { recursive: true, force: true, maxRetries: 5 })
  }
}

// Gives the first answer that's truthy. A question may fail while a page is loading.
export async function until(what, question) {
  for (const end = Date.now() + 30_000; Date.now() < end; await sleep(20)) {
    const answer = await question().catch(() => false)
    if (answer) return answer
  }

  throw new Error(`gave up waiting for ${what}`)
}

class Browser {
  constructor(send, origin) { Object.assign(this, { send, origin }) }

  async openTab() {
    const { targetId } = await this.send("Target.createTarget", { url: "about:blank" })
    const tab = await this.attach(targetId)
    await tab.resize(1366, 768)
    return tab
  }

  async attach(targetId) {
    const { sessionId } = await this.send("Target.attachToTarget", { targetId, flatten: true })
    return new Tab((method, params) => this.send(method, params, sessionId), this.origin)
  }
}

class Tab {
  constructor(send, origin) { Object.assign(this, { send, origin }) }

  // Calls `code` in the page. It can use only its arguments.
  async run(code, ...values) {
    const expression = `(${code})(...${JSON.stringify(values)})`
    const { result, exceptionDetails } =
      await this.send("Runtime.evaluate", { expression, awaitPromise: true, returnByValue: true })
    if (exceptionDetails) throw new Error(exceptionDetails.exception.description)
    return result.value
  }

  // Waits until the page has drawn what the last step did.
  settle() {
    return this.run(() => new Promise(done => requestAnimationFrame(() => setTimeout(done))))
  }

  resize(width, height) {
    const metrics = { width, height, deviceScaleFactor: 1, mobile: false }
    return this.send("Emulation.setDeviceMetricsOverride", metrics)
  }

  // This is the size in the browser's settings, which is 16 unless someone has changed it.
  setFontSize(standard) { return this.send("Page.setFontSizes", { fontSizes: { standard } }) }

  // Turns on a contrast theme, which is "light" or "dark".
  forceColors(theme) {
    const features = [
      { name: "forced-colors", value: "active" },
      { name: "prefers-color-scheme", value: theme },
    ]

    return this.send("Emulation.setEmulatedMedia", { features })
  }

  addTouchScreen() { return this.send("Emulation.setTouchEmulationEnabled", { enabled: true }) }

  async #load(method, params) {
    const before = await this.run(() => performance.timeOrigin)
    await this.send(method, params)
    const isLoaded = old => performance.timeOrigin !== old && !!document.querySelector("#map")
    await until("the page", () => this.run(isLoaded, before))
    await this.settle()
  }

  // Loads an island, as the address bar does.
  visit(island) { return this.#load("Page.navigate", { url: `${this.origin}/?island=${island}` }) }

  // The same server under another name is another site, which Chromium gives another process.
  async visitAnotherSite() {
    const url = `${this.origin.replace("127.0.0.1", "localhost")}/icon.svg`
    await this.send("Page.navigate", { url })
    await until(url, () => this.run(url => location.href === url, url))
  }

  reload() { return this.#load("Page.reload") }

  // Goes Forward by this many steps, or Back if it's negative.
  async go(steps) {
    const { currentIndex, entries } = await this.send("Page.getNavigationHistory")
    const { id, url } = entries[currentIndex + steps]
    await this.send("Page.navigateToHistoryEntry", { entryId: id })
    const isThere = url => location.href === url && !!document.querySelector("#map")
    await until(url, async () => {
      const history = await this.send("Page.getNavigationHistory")
      return history.currentIndex === currentIndex + steps && this.run(isThere, url)
    })

    await this.settle()
  }

  texts(selector) {
    return this.run(it => [...document.querySelectorAll(it)].map(it => it.textContent), selector)
  }

  attributes(selector, name) {
    const read = (it, name) => [...document.querySelectorAll(it)].map(it => it.getAttribute(name))
    return this.run(read, selector, name)
  }

  // Scrolls an element into view, and gives its middle.
  middleOf(selector) {
    return this.run(selector => {
      const element = document.querySelector(selector)
      element.scrollIntoView({ block: "nearest" })
      const { x, y, width, height } = element.getBoundingClientRect()
      return { x: x + width / 2, y: y + height / 2 }
    }, selector)
  }

  // The pixels that show where an element is, by rows. Each is a color such as 0xff0000.
  async pictureOf(selector) {
    await this.middleOf(selector)
    await this.settle()
    const { data } = await this.send("Page.captureScreenshot")
    return this.run(async (selector, png) => {
      const box = document.querySelector(selector).getBoundingClientRect()
      const [left, top, width, height] = [box.x, box.y, box.width, box.height].map(Math.round)
      const bytes = Uint8Array.from(atob(png), it => it.charCodeAt(0))
      const pen = new OffscreenCanvas(width, height).getContext("2d")
      pen.drawImage(await createImageBitmap(new Blob([bytes])), -left, -top)
      const words = new DataView(pen.getImageData(0, 0, width, height).data.buffer)
      const colors = Array.from({ length: width * height }, (_, i) => words.getUint32(4 * i) >>> 8)
      return { left, top, width, colors }
    }, selector, data)
  }

  // Returns a function that takes the styles away again.
  async addStyles(css) {
    const add = css => { document.head.appendChild(document.createElement("style")).append(css) }
    await this.run(add, css)
    return () => this.run(() => document.head.lastElementChild.remove())
  }

  async click(selector, button) { await this.clickAt(await this.middleOf(selector), button) }

  async hoverAt({ x, y }) {
    await this.send("Input.dispatchMouseEvent", { type: "mouseMoved", x, y })
    await this.settle()
  }

  async clickAt({ x, y }, button = "left") {
    await this.send("Input.dispatchMouseEvent", { type: "mouseMoved", x, y })
    for (const type of ["mousePressed", "mouseReleased"]) {
      await this.send("Input.dispatchMouseEvent", { type, x, y, button, clickCount: 1 })
    }

    await this.settle()
  }

  // A fingertip is wide, so Chromium may send its events to something nearby.
  async tapAt({ x, y }) {
    const touchPoints = [{ x, y, radiusX: 10, radiusY: 10 }]
    await this.send("Input.dispatchTouchEvent", { type: "touchStart", touchPoints })
    await this.settle()
    await this.send("Input.dispatchTouchEvent", { type: "touchEnd", touchPoints: [] })
    await this.settle()
  }

  async pressEnterIn(selector) {
    await this.run(it => document.querySelector(it).focus(), selector)
    const key = { key: "Enter", code: "Enter", windowsVirtualKeyCode: 13 }
    await this.send("Input.dispatchKeyEvent", { type: "keyDown", text: "\r", ...key })
    await this.send("Input.dispatchKeyEvent", { type: "keyUp", ...key })
    await this.settle()
  }
}
