// Drives the built site in Chromium, in real time. A page test waits for the page after each step
// and has no glide, so it can't flick, or be quicker than a slow device.
import { spawn } from "node:child_process"
import { existsSync, mkdtempSync, readFileSync, rmSync } from "node:fs"
import { createServer } from "node:http"
import { tmpdir } from "node:os"
import { extname, join } from "node:path"
import { setTimeout as sleep } from "node:timers/promises"

const types = { ".html": "text/html", ".js": "text/javascript", ".css": "text/css" }

async function serve(site) {
  const server = createServer((request, response) => {
    const { pathname } = new URL(request.url, "http://site")
    const file = join(site, pathname === "/" ? "index.html" : pathname)
    if (!existsSync(file)) return response.writeHead(404).end()
    response.writeHead(200, { "content-type": types[extname(file)] ?? "text/plain" })
    response.end(readFileSync(file))
  })
  await new Promise(done => server.listen(0, "127.0.0.1", done))
  return server
}

// Runs `use` with a function that opens the site in a fresh tab, and then closes the browser.
export async function with_browser(site, use) {
  const server = await serve(site)
  const profile = mkdtempSync(join(tmpdir(), "ties-"))
  const browser = spawn(
    process.env.CHROME_PATH || process.env.CHROME || "chromium",
    ["--headless", "--no-sandbox", "--remote-debugging-pipe", `--user-data-dir=${profile}`],
    { stdio: ["ignore", "ignore", "ignore", "pipe", "pipe"] },
  )

  const waiting = new Map()
  let unread = "", last_id = 0
  browser.stdio[4].setEncoding("utf8").on("data", text => {
    const messages = (unread + text).split("\0")
    unread = messages.pop()
    for (const message of messages.map(it => JSON.parse(it))) waiting.get(message.id)?.(message)
  })

  const call = (method, params, sessionId) => new Promise((resolve, reject) => {
    const id = ++last_id
    waiting.set(id, ({ result, error }) =>
      error ? reject(new Error(`${method}: ${error.message}`)) : resolve(result))
    browser.stdio[3].write(JSON.stringify({ id, method, params, sessionId }) + "\0")
  })

  let context
  async function open(width, height, has_touch) {
    if (context) await call("Target.disposeBrowserContext", context)
    context = await call("Target.createBrowserContext")
    const { targetId } = await call("Target.createTarget", { url: "about:blank", ...context })
    const { sessionId } = await call("Target.attachToTarget", { targetId, flatten: true })
    const tab = new Tab((method, params) => call(method, params, sessionId))
    const device = { width, height, deviceScaleFactor: 1, mobile: has_touch }
    await tab.send("Emulation.setDeviceMetricsOverride", device)
    await tab.send("Emulation.setTouchEmulationEnabled", { enabled: has_touch, maxTouchPoints: 5 })
    await tab.send("Page.navigate", { url: `http://127.0.0.1:${server.address().port}/` })
    while (!await tab.read(`!!document.querySelector(".tie")`)) await sleep(50)
    await tab.rest()
    return tab
  }

  try {
    await use(open)
  } finally {
    call("Browser.close")
    await new Promise(done => browser.on("exit", done))
    server.close()
    rmSync(profile, { recursive: true, force: true, maxRetries: 5 })
  }
}

class Tab {
  constructor(send) { this.send = send }

  async read(expression) {
    const options = { expression, awaitPromise: true, returnByValue: true }
    const { result, exceptionDetails } = await this.send("Runtime.evaluate", options)
    if (exceptionDetails) throw new Error(exceptionDetails.exception.description)
    return result.value
  }

  slow_down(rate) { return this.send("Emulation.setCPUThrottlingRate", { rate }) }

  // Waits until nothing has scrolled for 40 frames, which is at least two thirds of a second.
  rest() {
    return this.read(`(async () => {
      let frames = 0
      const restart = () => frames = 0
      addEventListener("scroll", restart, true)
      while (frames++ < 40) await new Promise(requestAnimationFrame)
      removeEventListener("scroll", restart, true)
    })()`)
  }

  // Each step is the milliseconds to wait, and then where the fingers are, as [x, y]. Like a real
  // finger, this doesn't wait for the page.
  async touch(...steps) {
    const sent = []
    let fingers = 0, time = Date.now()
    for (const [delay, ...points] of steps) {
      time += delay
      await sleep(Math.max(0, time - Date.now()))
      const type = points.length === 0 ? "touchEnd" : points.length > fingers ? "touchStart" : "touchMove"
      const touchPoints = points.map(([x, y], id) => ({ x, y, id }))
      sent.push(this.send("Input.dispatchTouchEvent", { type, touchPoints, timestamp: time / 1000 }))
      fingers = points.length
    }
    await Promise.all(sent)
  }

  // The middle of the first element that matches, and has this text if any is given.
  middle(selector, text = "") {
    return this.read(`(() => {
      const box = [...document.querySelectorAll(${JSON.stringify(selector)})]
        .find(it => it.textContent.includes(${JSON.stringify(text)})).getBoundingClientRect()
      return [box.x + box.width / 2, box.y + box.height / 2]
    })()`)
  }
}
