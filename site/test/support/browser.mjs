// Opens the built site in Chromium.
import { spawn } from "node:child_process"
import { EventEmitter, once } from "node:events"
import { mkdtempSync, rmSync } from "node:fs"
import { readFile } from "node:fs/promises"
import { createServer } from "node:http"
import { tmpdir } from "node:os"
import { extname, join } from "node:path"
import { setTimeout as sleep } from "node:timers/promises"

const types = { ".html": "text/html", ".js": "text/javascript", ".css": "text/css" }

async function serve(folder) {
  const server = createServer(async (request, response) => {
    const { pathname } = new URL(request.url, "http://127.0.0.1")
    const file = join(folder, pathname === "/" ? "index.html" : pathname)
    const body = await readFile(file).catch(() => null)
    response.writeHead(body ? 200 : 404, { "content-type": types[extname(file)] ?? "text/plain" })
    response.end(body)
  })

  await once(server.listen(0, "127.0.0.1"), "listening")
  return server
}

// Speaks the DevTools protocol, in which each message ends with a zero byte.
function connect(chromium) {
  const events = new EventEmitter()
  let unread = "", lastId = 0
  chromium.stdio[4].setEncoding("utf8").on("data", (chunk) => {
    const messages = (unread + chunk).split("\0")
    unread = messages.pop()
    for (const message of messages.map((text) => JSON.parse(text))) {
      events.emit(`${message.id ?? message.method}`, message)
    }
  })

  async function call(method, params = {}, sessionId) {
    const id = ++lastId
    chromium.stdio[3].write(JSON.stringify({ id, method, params, sessionId }) + "\0")
    const [{ result, error }] = await once(events, `${id}`)
    if (error) throw new Error(`${method}: ${error.message}`)
    return result
  }

  return { call, events }
}

// `script` runs before the page's own. A tab has storage of its own and a clock that moves only when
// it's told to, unless it `isReal`. Then it has the real clock, and the browser's storage on disk.
async function openTab({ call, events }, url, { script = "", isReal = false }) {
  const { browserContextId } = isReal ? {} : await call("Target.createBrowserContext")
  const { targetId } = await call("Target.createTarget", { url: "about:blank", browserContextId })
  const { sessionId } = await call("Target.attachToTarget", { targetId, flatten: true })
  const send = (method, params) => call(method, params, sessionId)

  // Runs a function in the page, and gives its result.
  async function run(code, ...args) {
    const { result, exceptionDetails } = await send("Runtime.evaluate", {
      expression: `(${code})(...${JSON.stringify(args)})`,
      awaitPromise: true,
      returnByValue: true,
      userGesture: true,
    })

    if (exceptionDetails) throw new Error(exceptionDetails.exception.description)
    return result.value
  }

  async function wait(seconds) {
    if (isReal) return sleep(1000 * seconds)
    const over = once(events, "Emulation.virtualTimeBudgetExpired")
    const policy = "pauseIfNetworkFetchesPending"
    await send("Emulation.setVirtualTimePolicy", { policy, budget: 1000 * seconds })
    await over
  }

  async function click(label) {
    await run((label) => {
      const buttons = [...document.querySelectorAll("button")]
      buttons.find((button) => (button.ariaLabel ?? button.textContent.trim()) === label).click()
    }, label)

    await wait(0.6)
  }

  // The recording is handed over only while the page's clock is running.
  async function endRecording() {
    await send("Emulation.setVirtualTimePolicy", { policy: "advance" })
    await run(() => microphone.render())
  }

  await send("Page.enable")
  await send("Page.addScriptToEvaluateOnNewDocument", { source: script })
  const loaded = once(events, "Page.loadEventFired")
  await send("Page.navigate", { url })
  await loaded
  await wait(1)
  const close = () => call("Target.closeTarget", { targetId })
  return { run, wait, click, endRecording, close }
}

function launch(profile) {
  const flags = ["--headless", "--remote-debugging-pipe", `--user-data-dir=${profile}`]

  // Chromium has no sandbox for root, and won't start without being told so.
  if (process.getuid() === 0) flags.push("--no-sandbox")

  // Its processes get a group of their own, so that they can all be killed at once.
  const chromium = spawn(process.env.CHROME_PATH ?? "chromium", flags, {
    stdio: ["ignore", "ignore", "ignore", "pipe", "pipe"],
    detached: true,
  })

  return { pid: chromium.pid, exited: once(chromium, "exit"), devtools: connect(chromium) }
}

export async function startBrowser(site) {
  const server = await serve(site)
  const url = `http://127.0.0.1:${server.address().port}/`
  const profile = mkdtempSync(join(tmpdir(), "panyard-"))
  let chromium = launch(profile)
  return {
    open: (options) => openTab(chromium.devtools, url, options),

    async killAndRestart() {
      process.kill(-chromium.pid, "SIGKILL")
      await chromium.exited
      chromium = launch(profile)
    },

    async close() {
      chromium.devtools.call("Browser.close")
      await chromium.exited
      server.close()
      rmSync(profile, { recursive: true, force: true, maxRetries: 5 })
    },
  }
}
