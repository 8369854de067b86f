// Drives the built page in a real Chromium, for the faults that a page test can't cause.
import { spawn } from "node:child_process"
import { once } from "node:events"
import { existsSync, mkdtempSync, readFileSync, rmSync } from "node:fs"
import { createServer } from "node:http"
import { tmpdir } from "node:os"
import { extname, join } from "node:path"
import { setTimeout as sleep } from "node:timers/promises"
import { isDeepStrictEqual } from "node:util"

export { sleep }

const types = { ".html": "text/html", ".js": "text/javascript", ".svg": "image/svg+xml" }
const server = createServer((request, response) => {
  const path = new URL(request.url, "http://localhost").pathname
  const file = join(process.env.SITE, path == "/" ? "index.html" : path)
  if (!existsSync(file)) return response.writeHead(404).end()
  response.writeHead(200, { "content-type": types[extname(file)] ?? "" }).end(readFileSync(file))
})
await once(server.listen(0, "127.0.0.1").unref(), "listening")
export const origin = `http://127.0.0.1:${server.address().port}`

const profile = mkdtempSync(join(tmpdir(), "snow-globe-"))
const running = new Set()
process.on("exit", () => {
  for (const child of running) process.kill(-child.pid, "SIGKILL")
  rmSync(profile, { recursive: true, force: true, maxRetries: 10 })
})
for (const signal of ["SIGINT", "SIGTERM"]) process.on(signal, () => process.exit(1))
setTimeout(() => { throw Error("the script took over ten minutes") }, 600_000).unref()

// Waits until `read` gives what's expected. The limit is long, since the machine may be busy.
export async function expect(read, expected, seconds = 60) {
  for (const end = Date.now() + seconds * 1000; ; await sleep(50)) {
    const seen = await read()
    if (isDeepStrictEqual(seen, expected)) return
    const [got, wanted] = [seen, expected].map(value => JSON.stringify(value)?.slice(0, 300))
    if (Date.now() > end) throw Error(`${read} gave ${got}, and not ${wanted}`)
  }
}

// Unless it's new, the browser has what the script's last one left.
export function start({ is_new = false, flags = [] } = {}) {
  if (is_new) rmSync(profile, { recursive: true, force: true, maxRetries: 10 })
  const child = spawn(process.env.CHROME_PATH ?? process.env.CHROME ?? "chromium", [
    "--headless", "--no-sandbox", "--no-first-run", "--disable-background-networking",
    "--remote-debugging-pipe", "--window-size=1100,900", `--user-data-dir=${profile}`, ...flags,
  ], { detached: true, stdio: ["ignore", "ignore", "ignore", "pipe", "pipe"] })
  running.add(child)
  const exited = once(child, "exit").then(() => running.delete(child))

  const waiting = new Map()
  let sent = 0, unread = ""
  child.stdio[4].setEncoding("utf8").on("error", () => {}).on("data", text => {
    const messages = (unread + text).split("\0")
    unread = messages.pop()
    for (const message of messages.map(it => JSON.parse(it))) {
      if (message.method == "Runtime.exceptionThrown") throw Error(JSON.stringify(message.params))
      waiting.get(message.id)?.(message)
    }
  })

  async function send(method, params = {}, sessionId) {
    child.stdio[3].write(JSON.stringify({ id: ++sent, method, params, sessionId }) + "\0")
    const { result, error } = await new Promise(answer => waiting.set(sent, answer))
    if (error) throw Error(`${method}: ${error.message}`)
    return result
  }

  return {
    send,
    quit: () => (send("Browser.close"), exited),
    kill: () => (process.kill(-child.pid, "SIGKILL"), exited),
    async open(name) {
      const { targetId } = await send("Target.createTarget", { url: "about:blank", newWindow: true })
      const { sessionId } = await send("Target.attachToTarget", { targetId, flatten: true })
      const tab = new Tab((method, params) => send(method, params, sessionId))
      for (const domain of ["Page", "Runtime"]) await tab.send(`${domain}.enable`)
      await tab.before_each_load(note_downloads)
      await tab.visit(name)
      return tab
    },
  }
}

function note_downloads() {
  const make_address = URL.createObjectURL
  window.downloads = []
  URL.createObjectURL = file => (downloads.push(file), make_address(new Blob()))
  HTMLAnchorElement.prototype.click = () => {}
}

class Tab {
  constructor(send) { this.send = send }

  async run(code, ...values) {
    const { result, exceptionDetails } = await this.send("Runtime.evaluate", {
      expression: `(${code})(...${JSON.stringify(values)})`,
      awaitPromise: true,
      returnByValue: true,
    })
    if (exceptionDetails) throw Error(exceptionDetails.exception.description)
    return result.value
  }

  before_each_load(code) {
    return this.send("Page.addScriptToEvaluateOnNewDocument", { source: `(${code})()` })
  }

  async visit(name) {
    await this.send("Page.navigate", { url: `${origin}/?name=${name}` })
    await expect(async () => (await this.tally()).some(count => count != "0"), true)
  }

  texts(selector) {
    return this.run(it => [...document.querySelectorAll(it)].map(node => node.innerText), selector)
  }

  tally() { return this.texts(".tally dd") }
  shelf() { return this.texts(".plank li") }
  async says(words) { return (await this.texts("body"))[0].includes(words) }
  downloads() { return this.run(() => Promise.all(downloads.map(file => file.text()))) }

  // The middle of the last button or link that has this label.
  async find(label) {
    let place
    await expect(async () => Boolean(place = await this.run(label => {
      const box = [...document.querySelectorAll("button, a")]
        .findLast(node => (node.ariaLabel ?? node.innerText.trim()) == label)?.getBoundingClientRect()
      return box && { x: box.x + box.width / 2, y: box.y + box.height / 2 }
    }, label)), true)
    return place
  }

  // It's pressed by script, so that it doesn't matter if the button is still sliding in.
  async press(label) {
    await this.find(label)
    await this.run(label => [...document.querySelectorAll("button, a")]
      .findLast(node => (node.ariaLabel ?? node.innerText.trim()) == label)
      .dispatchEvent(new PointerEvent("click", { bubbles: true, cancelable: true })), label)
  }

  async rename(name, new_name) {
    await this.press(`Rename ${name}`)
    await expect(() => this.run(() => document.activeElement.id), "new-name")
    await this.send("Input.insertText", { text: new_name })
    await this.press("Save")
  }

  async add(globes) {
    await this.find("Add from a file")
    await this.run(globes => {
      const [field, chosen] = [document.querySelector("input[type=file]"), new DataTransfer()]
      chosen.items.add(new File([JSON.stringify({ snow_globe_cabinet: 1, globes })], "cabinet.json"))
      field.files = chosen.files
      field.dispatchEvent(new Event("change", { bubbles: true }))
    }, globes)
  }

  // The globes in a saved cabinet.
  async save() {
    const count = (await this.downloads()).length
    await this.press("Save the cabinet")
    await expect(async () => (await this.downloads()).length, count + 1)
    return JSON.parse((await this.downloads())[count]).globes
  }
}

// A globe for a file, with its flakes at rest on the glass of the crown, upside down. They're above
// every skyline, so this snow is sound in any city.
export function overturned(name, weight) {
  const flakes = []
  for (let row = 0; flakes.length < 4000; row++) {
    for (let column = 0; column < 480 && flakes.length < 4000; column++) {
      if (Math.hypot(column - 240, row - 240) < 236) flakes.push([column, row, weight, 0])
    }
  }

  return { name, snow: { tilt: Math.PI, rests: [{ bed: "north", down: [0, -1] }], flakes } }
}
