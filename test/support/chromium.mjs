// Drives the built site in a real Chromium, for what a page test can't do.
import { deepStrictEqual } from "node:assert"
import { spawn } from "node:child_process"
import { once } from "node:events"
import { mkdtempSync, readFileSync, rmSync } from "node:fs"
import { createServer } from "node:http"
import { tmpdir } from "node:os"
import { extname, join } from "node:path"
import { setTimeout as sleep } from "node:timers/promises"

export { sleep }

const contentTypes = {
  ".html": "text/html",
  ".js": "text/javascript",
  ".css": "text/css",
  ".svg": "image/svg+xml",
}

const server = createServer((request, response) => {
  const { pathname } = new URL(request.url, "http://127.0.0.1")
  const file = join(process.env.SITE, pathname === "/" ? "index.html" : pathname)
  try {
    const body = readFileSync(file)
    response.writeHead(200, { "content-type": contentTypes[extname(file)] ?? "text/plain" }).end(body)
  } catch {
    response.writeHead(404).end()
  }
})
await once(server.listen(0, "127.0.0.1").unref(), "listening")
const origin = `http://127.0.0.1:${server.address().port}`

// Expects that `read` gives the answer within half a minute.
export async function expectSoon(read, expected) {
  const deadline = Date.now() + 30_000
  while ((await read()) !== expected && Date.now() < deadline) await sleep(50)
  deepStrictEqual(await read(), expected)
}

// A folder in which a browser keeps its storage from one launch to the next.
export function newProfile() {
  const folder = mkdtempSync(join(tmpdir(), "red-string-"))
  process.on("exit", () => rmSync(folder, { recursive: true, force: true, maxRetries: 5 }))
  return folder
}

export function launch(profile) {
  const flags = ["--headless", "--no-sandbox", "--remote-debugging-pipe", "--window-size=1280,900"]
  const child = spawn(process.env.CHROME_PATH ?? "chromium", [...flags, `--user-data-dir=${profile}`], {
    stdio: ["ignore", "ignore", "ignore", "pipe", "pipe"],
    detached: true,
  })
  const killAll = () => process.kill(-child.pid, "SIGKILL")
  process.prependListener("exit", killAll)
  const exited = once(child, "exit").then(() => process.off("exit", killAll))
  const send = connect(child.stdio[3], child.stdio[4])

  return {
    async open(path = "/") {
      const { targetId } = await send("Target.createTarget", { url: "about:blank" })
      const { sessionId } = await send("Target.attachToTarget", { targetId, flatten: true })
      const tab = tabOf((method, params) => send(method, params, sessionId))
      await tab.send("Page.navigate", { url: origin + path })
      const isLoaded = `location.origin === "${origin}" && !!document.querySelector("main, svg")`
      await expectSoon(() => tab.run(isLoaded), true)
      return tab
    },
    async quit() {
      send("Browser.close")
      await exited
    },
    async kill() {
      killAll()
      await exited
    },
  }
}

// Speaks the DevTools protocol, whose messages are JSON that ends with a zero byte.
function connect(requests, replies) {
  const waiting = new Map()
  let unread = ""
  replies.setEncoding("utf8").on("error", () => {}).on("data", chunk => {
    const messages = (unread + chunk).split("\0")
    unread = messages.pop()
    for (const message of messages.map(text => JSON.parse(text))) waiting.get(message.id)?.(message)
  })
  requests.on("error", () => {})

  return (method, params, sessionId) => new Promise((resolve, reject) => {
    const id = waiting.size + 1
    waiting.set(id, ({ result, error }) => (error ? reject(new Error(error.message)) : resolve(result)))
    requests.write(JSON.stringify({ id, method, params, sessionId }) + "\0")
  })
}

function tabOf(send) {
  async function run(expression) {
    const reply = await send("Runtime.evaluate", { expression, awaitPromise: true, returnByValue: true })
    if (reply.exceptionDetails) throw new Error(`${expression}: ${reply.result.description}`)
    return reply.result.value
  }

  const all = selector => `[...document.querySelectorAll(${JSON.stringify(selector)})]`
  return {
    send,
    run,
    text: selector => run(`${all(selector)}.map(it => it.textContent).join(" | ")`),
    async click(selector) {
      await expectSoon(() => run(`${all(selector)}.filter(it => it.ariaDisabled !== "true").length`), 1)
      await run(`${all(selector)}[0].click()`)
    },
  }
}
