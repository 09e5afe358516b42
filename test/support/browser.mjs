// A real Chromium with a profile on disk. A page test's browser can't be killed, and this one can.
import { spawn } from "node:child_process"
import { once } from "node:events"
import { mkdtempSync, readFile, rmSync } from "node:fs"
import { createServer } from "node:http"
import { tmpdir } from "node:os"
import { extname, join } from "node:path"
import { setTimeout as sleep } from "node:timers/promises"

const contentTypes = { ".html": "text/html", ".js": "text/javascript", ".svg": "image/svg+xml" }

// Serves the built site, and returns its address. Any other path is an empty page of the same site.
export async function serve(folder) {
  const server = createServer((request, response) => {
    const file = request.url === "/" ? "index.html" : request.url
    readFile(join(folder, file), (_, body) => {
      response.setHeader("content-type", contentTypes[extname(file)] ?? "text/html")
      response.end(body ?? "")
    })
  })

  await once(server.listen(0, "127.0.0.1").unref(), "listening")
  return `http://127.0.0.1:${server.address().port}/`
}

export class Browser {
  #profile = mkdtempSync(join(tmpdir(), "shadow-tax-"))
  #process
  #session
  #replies = new Map()
  #sent = 0

  async launch() {
    const flags = ["--headless", "--no-sandbox", "--remote-debugging-pipe", "--window-size=1280,900"]
    this.#process = spawn(
      process.env.CHROME_PATH || "chromium",
      [...flags, `--user-data-dir=${this.#profile}`, "about:blank"],
      { stdio: ["ignore", "ignore", "ignore", "pipe", "pipe"], detached: true },
    )

    let unread = ""
    this.#process.stdio[4].setEncoding("utf8").on("error", () => {}).on("data", text => {
      const messages = (unread + text).split("\0")
      unread = messages.pop()
      for (const message of messages.map(JSON.parse)) this.#replies.get(message.id)?.(message)
    })

    this.#session = undefined
    const { targetId } = await this.send("Target.createTarget", { url: "about:blank" })
    this.#session = (await this.send("Target.attachToTarget", { targetId, flatten: true })).sessionId
  }

  // No process gets the chance to write anything more.
  async kill() {
    if (this.#process.exitCode !== null || this.#process.signalCode !== null) return
    process.kill(-this.#process.pid, "SIGKILL")
    await once(this.#process, "exit")
  }

  async quit() {
    this.#session = undefined
    await Promise.all([once(this.#process, "exit"), this.send("Browser.close")])
  }

  async discard() {
    await this.kill()
    rmSync(this.#profile, { recursive: true, force: true, maxRetries: 10 })
  }

  // Sends a command of the DevTools protocol.
  async send(method, params = {}) {
    const id = ++this.#sent
    this.#process.stdio[3].write(JSON.stringify({ id, method, params, sessionId: this.#session }) + "\0")
    const { result, error } = await new Promise(resolve => this.#replies.set(id, resolve))
    if (error) throw new Error(`${method}: ${error.message}`)
    return result
  }

  async visit(url) {
    await this.run(() => { window.isLeft = true })
    await this.send("Page.navigate", { url })
    await this.until(() => !window.isLeft && document.readyState === "complete")
  }

  // Calls a function in the page.
  async run(code, ...args) {
    const { result, exceptionDetails } = await this.send("Runtime.evaluate", {
      expression: `(${code})(...${JSON.stringify(args)})`,
      awaitPromise: true,
      returnByValue: true,
    })

    if (exceptionDetails) throw new Error(result.description)
    return result.value
  }

  async until(code, ...args) {
    for (const deadline = Date.now() + 30_000; Date.now() < deadline; await sleep(25)) {
      if (await this.run(code, ...args).catch(() => false)) return
    }

    throw new Error(`gave up waiting for ${code} with ${JSON.stringify(args)}`)
  }

  // Presses the control that has this label, once it's there and enabled.
  click(label) {
    return this.until(label => {
      const controls = (document.querySelector("dialog") ?? document).querySelectorAll("button, input")
      const control = [...controls].find(it => (it.ariaLabel ?? it.textContent.trim()) === label)
      if (!control || control.disabled || control.ariaDisabled === "true") return false
      control.click()
      return true
    }, label)
  }

  texts(selector) {
    return this.run(all => [...document.querySelectorAll(all)].map(it => it.textContent.trim()), selector)
  }
}
