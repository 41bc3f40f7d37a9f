// Serves the built site on the loopback address, and drives a real Chromium at it. Page tests can't
// load two tabs at once or kill the browser, and the scripts that use this do.
import { spawn } from "node:child_process"
import { once } from "node:events"
import { mkdtempSync, readFileSync, rmSync } from "node:fs"
import { createServer } from "node:http"
import { tmpdir } from "node:os"
import { extname, join } from "node:path"
import { setTimeout as sleep } from "node:timers/promises"

const types = { ".html": "text/html", ".js": "text/javascript", ".css": "text/css" }

// While `site.held` is a promise, the page's script waits for it, as on a slow connection.
export async function serve(folder = process.env.SITE) {
  const site = { folder, held: null }
  const server = createServer(async (request, response) => {
    const path = request.url === "/" ? "/index.html" : request.url
    if (extname(path) === ".js") await site.held
    try {
      const body = readFileSync(join(site.folder, path))
      response.writeHead(200, { "content-type": types[extname(path)] ?? "", "cache-control": "no-store" })
      response.end(body)
    } catch {
      response.writeHead(404).end()
    }
  })
  await once(server.listen(0, "127.0.0.1").unref(), "listening")
  site.address = `http://127.0.0.1:${server.address().port}/`
  return site
}

// Asks again until `question` has an answer, and fails if it gets none.
export async function until(what, question) {
  for (let tries = 0; tries < 600; tries++) {
    const answer = await question()
    if (answer) return answer
    await sleep(50)
  }
  throw new Error(`gave up waiting for ${what}`)
}

// Runs `visit` with a browser that has nothing saved, and leaves nothing behind.
export async function withBrowser(visit) {
  const browser = new Browser(mkdtempSync(join(tmpdir(), "parts-fit-")))
  try {
    browser.start()
    await visit(browser)
  } finally {
    await browser.kill()
    rmSync(browser.profile, { recursive: true, force: true, maxRetries: 10 })
  }
}

class Browser {
  replies = new Map()

  constructor(profile) { this.profile = profile }

  start() {
    const flags = ["--headless", "--no-sandbox", "--remote-debugging-pipe", `--user-data-dir=${this.profile}`]
    this.process = spawn(process.env.CHROME_PATH || process.env.CHROME || "chromium", flags, {
      detached: true,
      stdio: ["ignore", "ignore", "ignore", "pipe", "pipe"],
    })

    // Killing the browser resets both pipes.
    for (const pipe of this.process.stdio.slice(3)) pipe.on("error", () => {})
    let rest = ""
    this.process.stdio[4].setEncoding("utf8").on("data", text => {
      const messages = (rest + text).split("\0")
      rest = messages.pop()
      for (const message of messages.map(it => JSON.parse(it))) this.replies.get(message.id)?.(message)
    })
  }

  // Ends this browser's processes all at once, as a crash would.
  async kill() {
    process.kill(-this.process.pid, "SIGKILL")
    await once(this.process, "close")
  }

  send(method, params, sessionId) {
    const id = this.replies.size + 1
    this.process.stdio[3].write(`${JSON.stringify({ id, method, params, sessionId })}\0`)
    return new Promise((resolve, reject) => {
      this.replies.set(id, reply => reply.error ? reject(new Error(reply.error.message)) : resolve(reply.result))
    })
  }

  async blankTab() {
    const { targetId } = await this.send("Target.createTarget", { url: "about:blank", newWindow: true })
    const { sessionId } = await this.send("Target.attachToTarget", { targetId, flatten: true })
    return new Tab(this, sessionId)
  }
}

class Tab {
  constructor(browser, session) { this.send = (method, params) => browser.send(method, params, session) }

  async run(script, ...values) {
    const expression = `(${script})(...${JSON.stringify(values)})`
    const { result, exceptionDetails } =
      await this.send("Runtime.evaluate", { expression, returnByValue: true, awaitPromise: true })
    if (exceptionDetails) throw new Error(exceptionDetails.exception.description)
    return result.value
  }

  texts(selector) {
    return this.run(it => [...document.querySelectorAll(it)].map(found => found.textContent.trim()), selector)
  }

  value(label) { return this.run(it => document.querySelector(`[aria-label="${it}"]`).value, label) }

  // A question that's asked while one page gives way to the next gets no answer.
  waitFor(what, script, ...values) { return until(what, () => this.run(script, ...values).catch(() => false)) }

  async visit(url) {
    await this.send("Page.navigate", { url })
    await this.loaded()
  }

  async reload() {
    await this.run(() => { window.isLeaving = true })
    await this.send("Page.reload")
    await this.loaded()
  }

  loaded() { return this.waitFor("the page", () => !window.isLeaving && !!document.querySelector(".verdict")) }

  async type(label, text) {
    await this.run(it => {
      const field = document.querySelector(`[aria-label="${it}"]`)
      field.focus()
      field.select()
    }, label)
    await this.send("Input.insertText", { text })
  }

  pressEnter() {
    return this.send("Input.dispatchKeyEvent", { type: "keyDown", key: "Enter", windowsVirtualKeyCode: 13 })
  }

  async openMenu() {
    await this.run(() => document.querySelector('[aria-label="Stack-ups"]').click())
    await this.waitFor("the menu", () => !!document.querySelector("[role=menuitemradio]"))
  }

  async menu() {
    await this.openMenu()
    const lines = await this.texts("[role=menuitemradio]")
    await this.run(() => document.querySelector('[aria-label="Stack-ups"]').click())
    return lines
  }

  click(selector, text) {
    return this.waitFor(text, (among, it) => {
      const found = [...document.querySelectorAll(among)].find(other => other.textContent.trim() === it)
      found?.click()
      return !!found
    }, selector, text)
  }

  async choose(item) {
    await this.openMenu()
    await this.click("[role^=menuitem]", item)
  }
}
