// Drives the built site in a real Chromium, for what a page test can't do. The scripts share it.
import { spawn, spawnSync } from "node:child_process"
import { mkdtempSync, readFileSync, rmSync, writeFileSync } from "node:fs"
import { createServer } from "node:http"
import { tmpdir } from "node:os"
import { extname, join } from "node:path"
import { setTimeout as sleep } from "node:timers/promises"
import { isDeepStrictEqual } from "node:util"

const patience = 30_000
const types = { ".html": "text/html", ".js": "text/javascript", ".css": "text/css", ".svg": "image/svg+xml" }

const program = [process.env.CHROME_PATH, process.env.CHROME, "chromium", "chromium-browser", "google-chrome"]
  .find(name => name && spawnSync(name, ["--version"]).status === 0)
if (!program) {
  writeFileSync(process.env.SKIP_FILE, "Chromium wasn't found.")
  process.exit(0)
}

const server = createServer((request, response) => {
  const path = new URL(request.url, "http://site").pathname.replace(/\/$/, "/index.html")
  try {
    const body = readFileSync(join(process.env.SITE, path))
    response.writeHead(200, { "content-type": types[extname(path)] ?? "text/plain" }).end(body)
  } catch {
    response.writeHead(404).end()
  }
})
await new Promise(listening => server.listen(0, "127.0.0.1", listening).unref())
const origin = `http://127.0.0.1:${server.address().port}`

// Asks until the answer is right, and fails with the last one if it never is.
export async function expect(ask, right, within = patience) {
  const deadline = Date.now() + within
  for (;;) {
    const answer = await ask().catch(error => error.message)
    if (isDeepStrictEqual(answer, right)) return
    if (Date.now() > deadline) throw new Error(`got ${JSON.stringify(answer)}, not ${JSON.stringify(right)}`)
    await sleep(50)
  }
}

// Runs one case in a fresh browser.
export async function test(title, flags, steps) {
  const browser = new Browser(flags)
  try {
    await steps(browser)
    console.log(`ok: ${title}`)
  } catch (error) {
    console.log(`FAILED: ${title}\n${error.stack}`)
    process.exitCode = 1
  }
  await browser.close()
}

class Browser {
  profile = mkdtempSync(join(tmpdir(), "riffle-"))
  waiting = new Map()
  last_id = 0

  constructor(flags) {
    const usual = ["--headless", "--no-sandbox", "--remote-debugging-pipe", "--disable-background-networking"]
    this.child = spawn(program, [...usual, `--user-data-dir=${this.profile}`, ...flags, "about:blank"], {
      stdio: ["ignore", "ignore", "ignore", "pipe", "pipe"],
    })
    this.ended = new Promise(ended => this.child.on("exit", ended))
    let unread = ""
    this.child.stdio[4].setEncoding("utf8").on("data", text => {
      const messages = (unread + text).split("\0")
      unread = messages.pop()
      for (const message of messages.map(text => JSON.parse(text))) this.waiting.get(message.id)?.(message)
    })
  }

  send(method, params = {}, sessionId) {
    const id = ++this.last_id
    this.child.stdio[3].write(JSON.stringify({ id, method, params, sessionId }) + "\0")
    return new Promise((resolve, reject) => {
      setTimeout(() => reject(new Error(`${method} wasn't answered`)), patience).unref()
      this.waiting.set(id, reply => (reply.error ? reject(new Error(reply.error.message)) : resolve(reply.result)))
    })
  }

  // Each tab has a window of its own, so that they all get frames.
  async open(address) {
    const { targetId } = await this.send("Target.createTarget", { url: "about:blank", newWindow: true })
    const { sessionId } = await this.send("Target.attachToTarget", { targetId, flatten: true })
    const tab = new Tab((method, params) => this.send(method, params, sessionId))
    await tab.send("Emulation.setFocusEmulationEnabled", { enabled: true })
    await tab.send("Emulation.setEmulatedMedia", { features: [{ name: "prefers-reduced-motion", value: "reduce" }] })
    if (address) await tab.visit(address)
    return tab
  }

  async close() {
    await this.send("Browser.close").catch(() => this.child.kill())
    await this.ended
    rmSync(this.profile, { recursive: true, force: true, maxRetries: 20 })
  }
}

class Tab {
  constructor(send) { this.send = send }

  // Calls a function in the page.
  async run(code, ...args) {
    const expression = `(${code})(...${JSON.stringify(args)})`
    const options = { expression, returnByValue: true, awaitPromise: true, userGesture: true }
    const { result, exceptionDetails } = await this.send("Runtime.evaluate", options)
    if (exceptionDetails) throw new Error(result.description)
    return result.value
  }

  texts(selector) {
    const read = selector => [...document.querySelectorAll(selector)].map(it => it.value ?? it.textContent)
    return this.run(read, selector)
  }

  drawn() { return expect(async () => (await this.texts("h1")).length, 1) }

  settled() { return this.run(() => new Promise(done => requestAnimationFrame(() => requestAnimationFrame(done)))) }

  async visit(address) {
    await this.send("Page.navigate", { url: origin + address })
    await this.drawn()
  }

  async leave_site() {
    await this.send("Page.navigate", { url: `${origin.replace("127.0.0.1", "localhost")}/licenses.txt` })
    await expect(() => this.run(() => location.hostname + document.readyState), "localhostcomplete")
  }

  // Presses Back, or Forward if the count is positive.
  async go(count) {
    for (let i = 0; i < Math.abs(count); i++) {
      const { currentIndex, entries } = await this.send("Page.getNavigationHistory")
      const { id, url } = entries[currentIndex + Math.sign(count)]
      await this.send("Page.navigateToHistoryEntry", { entryId: id })
      await expect(() => this.run(() => location.href + document.readyState), `${url}complete`)
    }
  }

  async reload() {
    await this.run(() => (window.is_old = true))
    await this.send("Page.reload")
    await expect(() => this.run(() => "is_old" in window), false)
    await this.drawn()
  }

  click(label) {
    const press = label => {
      const control = [...document.querySelectorAll("button, a, label")]
        .findLast(it => [it.ariaLabel, it.innerText.split("\n")[0].trim()].includes(label))
      control.click()
      return label
    }
    return expect(() => this.run(press, label), label)
  }

  async type(text) {
    await expect(async () => (await this.texts("textarea")).length, 1)
    await this.run(() => document.querySelector("textarea").focus())
    await this.run(() => document.querySelector("textarea").setSelectionRange(999, 999))
    await this.send("Input.insertText", { text })
  }

  async figures() { return (await this.texts(".figures dt, .figures dd")).join(" ") }

  async play(shuffle, gap) {
    const before = await this.figures()
    const steps = gap - (await this.run(() => document.querySelector(".board").ariaValueNow))
    for (let i = 0; i < Math.abs(steps); i++) await this.click(steps > 0 ? "Scissors right" : "Scissors left")
    await this.click(shuffle)
    await expect(async () => (await this.figures()) === before, false)
  }
}
