// Drives the built site in Chromium, for what a page test has no step for.
import assert from "node:assert/strict"
import { spawn } from "node:child_process"
import { createHash } from "node:crypto"
import { once } from "node:events"
import { existsSync, mkdirSync, mkdtempSync, readFileSync, realpathSync, rmSync, writeFileSync } from "node:fs"
import { createServer } from "node:http"
import { tmpdir } from "node:os"
import { extname, join } from "node:path"
import { setTimeout as sleep } from "node:timers/promises"
import { readPng } from "./pictures.mjs"

async function eventually(what, find) {
  for (let tries = 0; tries < 1200; tries++) {
    const found = await find()
    if (found) return found
    await sleep(50)
  }

  assert.fail(`waited too long for ${what}`)
}

async function serveSite() {
  const types = { ".html": "text/html", ".js": "text/javascript", ".svg": "image/svg+xml" }
  const server = createServer((request, response) => {
    const path = join(process.env.SITE, new URL(request.url, "http://site").pathname.replace(/\/$/, "/index.html"))
    if (!existsSync(path)) return response.writeHead(404).end()
    response.writeHead(200, { "content-type": types[extname(path)] }).end(readFileSync(path))
  })

  await once(server.listen(0, "127.0.0.1"), "listening")
  return server
}

// Only an extension can press a button as a screen reader does. Its id comes from its folder's name.
function writeExtension(folder) {
  mkdirSync(folder)
  writeFileSync(join(folder, "reader.js"), "chrome.automation.getDesktop(found => globalThis.desktop = found)")
  writeFileSync(join(folder, "manifest.json"), JSON.stringify({
    manifest_version: 3,
    name: "Screen reader",
    version: "1",
    background: { service_worker: "reader.js" },
    automation: { desktop: true },
  }))

  const hash = createHash("sha256").update(folder).digest("hex").slice(0, 32)
  return [...hash].map(digit => "abcdefghijklmnop"[parseInt(digit, 16)]).join("")
}

// Returns a function that sends a command of the DevTools protocol, and gives its answer.
function connect(chromium) {
  const waiting = new Map()
  let lastId = 0, unread = ""
  chromium.stdio[4].setEncoding("utf8").on("data", text => {
    const messages = (unread + text).split("\0")
    unread = messages.pop()
    for (const message of messages.map(it => JSON.parse(it))) waiting.get(message.id)?.(message)
  })

  return (method, params = {}, sessionId) => new Promise((resolve, reject) => {
    waiting.set(++lastId, ({ result, error }) => error ? reject(new Error(`${method}: ${error.message}`)) : resolve(result))
    chromium.stdio[3].write(JSON.stringify({ id: lastId, method, params, sessionId }) + "\0")
  })
}

export async function startChromium() {
  const server = await serveSite(), origin = `http://127.0.0.1:${server.address().port}`
  const folder = realpathSync(mkdtempSync(join(tmpdir(), "icing-"))), extension = join(folder, "reader")
  const chromium = spawn(process.env.CHROME_PATH ?? "chromium", [
    "--headless", "--no-sandbox", "--remote-debugging-pipe", "--disable-background-networking",
    "--force-renderer-accessibility", `--user-data-dir=${join(folder, "profile")}`,
    `--load-extension=${extension}`, `--allowlisted-extension-id=${writeExtension(extension)}`,
  ], { stdio: ["ignore", "ignore", "ignore", "pipe", "pipe"], timeout: 600_000 })
  const send = connect(chromium)

  async function attach(targetId) {
    const { sessionId } = await send("Target.attachToTarget", { targetId, flatten: true })
    const command = (method, params) => send(method, params, sessionId)

    // Calls a function in the target, which gets a copy of the arguments.
    async function run(code, ...inputs) {
      const expression = `(${code})(...${JSON.stringify(inputs)})`
      const answer = await command("Runtime.evaluate", { expression, awaitPromise: true, returnByValue: true })
      assert(!answer.exceptionDetails, answer.exceptionDetails?.exception?.description)
      return answer.result.value
    }

    return { command, run }
  }

  const reader = await attach(await eventually("the extension", async () =>
    (await send("Target.getTargets")).targetInfos.find(it => it.url.endsWith("/reader.js"))?.targetId))

  return {
    async openTab() {
      const { targetId } = await send("Target.createTarget", { url: "about:blank", newWindow: true })
      const tab = new Tab(await attach(targetId), reader, origin)
      await tab.resize(1280, 800)
      await tab.load()
      return tab
    },

    async stop() {
      await Promise.all([once(chromium, "exit"), send("Browser.close")])
      server.close()
      rmSync(folder, { recursive: true, maxRetries: 10 })
    },
  }
}

// A button is named by its label or its text. An open dialog hides the rest of the page.
const findButton = `name => [...(document.querySelector("dialog") ?? document).querySelectorAll("button, [role=button]")]
  .find(button => (button.ariaLabel ?? button.textContent) === name)`

class Tab {
  constructor({ command, run }, reader, origin) { Object.assign(this, { command, run, reader, origin }) }

  resize(width, height) {
    return this.command("Emulation.setDeviceMetricsOverride", { width, height, deviceScaleFactor: 1, mobile: false })
  }

  setMedia(features) {
    return this.command("Emulation.setEmulatedMedia", { features: Object.entries(features).map(([name, value]) => ({ name, value })) })
  }

  async load() {
    await this.command("Page.navigate", { url: this.origin })
    await eventually("the page", () => this.run(() => !!document.querySelector("#advice")))
    await this.settle()
  }

  // `attempts` has what's saved of each house, by its title.
  async newGame({ openHouse, attempts = {} } = {}) {
    await this.run((openHouse, attempts) => {
      const key = "icing-holds-it-up"
      localStorage.clear()
      if (openHouse) localStorage[key] = JSON.stringify({ open_house: openHouse })
      for (const title in attempts) localStorage[`${key}/${title}`] = JSON.stringify(attempts[title])
    }, openHouse ?? null, attempts)
    await this.load()
  }

  settle() { return this.run(() => new Promise(done => requestAnimationFrame(() => requestAnimationFrame(done)))) }

  texts(selector) { return this.run(selector => [...document.querySelectorAll(selector)].map(it => it.textContent), selector) }

  // As in "CF | 1 free motion | 49 cm of icing left".
  async icing() {
    const braces = await this.run(() => [...document.querySelectorAll(".brace")].map(it => it.dataset.bar))
    return [braces.join(" "), ...await this.texts("#motions, #bag")].join(" | ")
  }

  // Photographs each match, and gives its color at any share of its width and height.
  async looksOf(selector) {
    await this.run(() => document.getAnimations().forEach(it => it.cancel()))
    const colorAt = readPng(Buffer.from((await this.command("Page.captureScreenshot")).data, "base64"))
    const boxes = await this.run(selector =>
      [...document.querySelectorAll(selector)].map(it => it.getBoundingClientRect().toJSON()), selector)
    assert(boxes.length > 0, `there's no ${selector}`)
    return boxes.map(({ x, y, width, height }) => (across, down) => colorAt(x + across * width, y + down * height))
  }

  // Calls a function in the page, on the button that has this name.
  withButton(name, code) { return this.run(`name => (${code})((${findButton})(name))`, name) }

  async key(key) {
    const event = { key, windowsVirtualKeyCode: { Enter: 13, Escape: 27 }[key], text: { Enter: "\r" }[key] }
    for (const type of ["keyDown", "keyUp"]) await this.command("Input.dispatchKeyEvent", { type, ...event })
  }

  async enter(name) {
    await this.withButton(name, button => button.focus())
    await this.key("Enter")
  }

  async pipe(braces) {
    for (const letter of braces.replaceAll(" ", "")) await this.enter(`Gumdrop ${letter}`)
  }

  // Asks for each button's default action, with no pause between them, and waits for the clicks.
  async pressAsScreenReader(...names) {
    // The reader's copy of the page lags behind, and has caught up once it has this title.
    const title = await this.run(left => {
      window.clicked = new Promise(done => addEventListener("mouseup", () => --left || setTimeout(done), true))
      return document.title = crypto.randomUUID()
    }, names.length)

    await eventually(names.join(" and "), () => this.reader.run((title, names) => {
      const page = globalThis.desktop?.find({ role: "rootWebArea", attributes: { name: title } })
      const buttons = names.map(name => page?.findAll({ attributes: { name } }).find(it => /button/i.test(it.role)))
      if (!buttons.every(Boolean)) return false
      for (const button of buttons) button.doDefault()
      return true
    }, title, names))
    await this.run(() => window.clicked)
  }

  middleOf(name) {
    return this.withButton(name, button => {
      button.scrollIntoView({ block: "nearest" })
      const { x, y, width, height } = button.getBoundingClientRect()
      return { x: x + width / 2, y: y + height / 2 }
    })
  }

  // A timestamp, in seconds, says when the press was made, however late the page gets it.
  async click(spot, timestamp) {
    for (const type of ["mouseMoved", "mousePressed", "mouseReleased"]) {
      const button = type === "mouseMoved" ? {} : { button: "left", clickCount: 1 }
      await this.command("Input.dispatchMouseEvent", { type, timestamp, ...spot, ...button })
    }
  }

  // The browser makes a click of a tap some time after the finger lifts.
  async tap(spot, timestamp) {
    await this.run(() => { window.clicked = new Promise(done => addEventListener("mouseup", () => setTimeout(done), true)) })
    await this.command("Input.dispatchTouchEvent", { type: "touchStart", timestamp, touchPoints: [spot] })
    await this.command("Input.dispatchTouchEvent", { type: "touchEnd", timestamp, touchPoints: [] })
    await this.run(() => window.clicked)
  }
}
