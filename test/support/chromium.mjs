// Serves the built site on the loopback address, and drives one tab of it in Chromium.
import { spawn, spawnSync } from "node:child_process"
import { once } from "node:events"
import { mkdtempSync, readFileSync } from "node:fs"
import { rm } from "node:fs/promises"
import { createServer } from "node:http"
import { tmpdir } from "node:os"
import { extname, join } from "node:path"
import { setTimeout as sleep } from "node:timers/promises"

const types = { ".html": "text/html", ".js": "text/javascript", ".css": "text/css" }

export const chromium = [process.env.CHROME_PATH, "chromium", "chromium-browser", "google-chrome"]
  .find(name => name && spawnSync(name, ["--version"]).status === 0)

function serve(request, response) {
  const { pathname } = new URL(request.url, "http://site")
  const file = join(process.env.SITE, pathname === "/" ? "index.html" : pathname)
  try {
    const body = readFileSync(file)
    response.writeHead(200, { "content-type": types[extname(file)] ?? "image/svg+xml" }).end(body)
  } catch {
    response.writeHead(404).end()
  }
}

// Returns a function that sends one command of the DevTools protocol, and gives its answer.
function connect(browser) {
  const waiting = []
  let unread = ""
  browser.stdio[4].setEncoding("utf8").on("data", text => {
    const messages = (unread + text).split("\0")
    unread = messages.pop()
    for (const message of messages.map(JSON.parse)) waiting[message.id]?.(message)
  })

  return (method, params, sessionId) => new Promise((resolve, reject) => {
    const settle = ({ result, error }) => error ? reject(Error(error.message)) : resolve(result)
    const id = waiting.push(settle) - 1
    browser.stdio[3].write(JSON.stringify({ id, method, params, sessionId }) + "\0")
  })
}

function tabOf(send, origin) {
  const run = async expression =>
    (await send("Runtime.evaluate", { expression, returnByValue: true })).result.value

  return {
    send,
    run,
    visit: address => send("Page.navigate", { url: origin + address }),

    // Asking fails while one page gives way to another, which counts as not yet.
    async until(condition) {
      for (let tries = 0; tries < 600; tries++) {
        if (await run(`Boolean(${condition})`).catch(() => false)) return
        await sleep(50)
      }

      throw Error(`never true: ${condition}\n${await run("document.body.innerText")}`)
    },

    async press(key) {
      for (const type of ["keyDown", "keyUp"]) await send("Input.dispatchKeyEvent", { type, key })
    },
  }
}

export async function withTab(steps) {
  const server = createServer(serve).listen(0, "127.0.0.1")
  await once(server, "listening")
  const profile = mkdtempSync(join(tmpdir(), "quilt-"))
  const flags = ["--headless", "--remote-debugging-pipe", `--user-data-dir=${profile}`]

  // Chromium has no sandbox for root.
  if (process.getuid?.() === 0) flags.push("--no-sandbox")
  const browser = spawn(chromium, flags, { stdio: ["ignore", "ignore", "ignore", "pipe", "pipe"] })
  const send = connect(browser)
  try {
    const { targetId } = await send("Target.createTarget", { url: "about:blank" })
    const { sessionId } = await send("Target.attachToTarget", { targetId, flatten: true })
    const origin = `http://127.0.0.1:${server.address().port}`
    await steps(tabOf((method, params) => send(method, params, sessionId), origin))
  } finally {
    send("Browser.close")
    await once(browser, "exit")
    server.close()
    await rm(profile, { recursive: true, force: true, maxRetries: 10 })
  }
}
