// Serves the built site, and opens it in Chromium through the DevTools protocol.
import { spawn } from "node:child_process"
import { EventEmitter, once } from "node:events"
import { mkdtemp, readFile, rm } from "node:fs/promises"
import { createServer } from "node:http"
import { tmpdir } from "node:os"
import { extname, join } from "node:path"

const types = { ".html": "text/html", ".js": "text/javascript", ".css": "text/css" }

async function serve(request, response) {
  const file = request.url === "/" ? "index.html" : join("/", request.url)
  const body = await readFile(join(process.env.SITE, file)).catch(() => null)
  response.writeHead(body ? 200 : 404, { "content-type": types[extname(file)] ?? "text/plain" })
  response.end(body)
}

// Returns a function that sends one command, and waits for its result.
function connect(chromium) {
  const replies = new EventEmitter()
  let unread = ""
  let sent = 0
  chromium.stdio[4].setEncoding("utf8").on("data", text => {
    const messages = (unread + text).split("\0")
    unread = messages.pop()
    for (const reply of messages.map(it => JSON.parse(it))) replies.emit(`${reply.id}`, reply)
  })

  return async (method, params, sessionId) => {
    const id = ++sent
    chromium.stdio[3].write(JSON.stringify({ id, method, params, sessionId }) + "\0")
    const [reply] = await once(replies, `${id}`, { signal: AbortSignal.timeout(120_000) })
    if (reply.error) throw new Error(`${method}: ${reply.error.message}`)
    return reply.result
  }
}

// Calls `use` with a function that opens a blank window, and with the site's address. A window is a
// function that sends it commands.
export async function withBrowser(use) {
  const server = createServer(serve).listen(0, "127.0.0.1")
  const profile = await mkdtemp(join(tmpdir(), "office-"))
  const flags = ["--headless", "--remote-debugging-pipe", `--user-data-dir=${profile}`]

  // This is the setting that Stet's own page tests go by.
  if (process.env.STET_NO_BROWSER_SANDBOX) flags.push("--no-sandbox")

  const program = process.env.CHROME ?? process.env.CHROME_PATH ?? "chromium"
  const chromium = spawn(program, flags, { stdio: ["ignore", "ignore", "ignore", "pipe", "pipe"] })
  const ended = once(chromium, "exit")
  try {
    const send = connect(chromium)
    async function openWindow() {
      const { targetId } = await send("Target.createTarget", { url: "about:blank", newWindow: true })
      const { sessionId } = await send("Target.attachToTarget", { targetId, flatten: true })
      return (method, params) => send(method, params, sessionId)
    }

    await send("Browser.setDownloadBehavior", { behavior: "deny" })
    await use(openWindow, `http://127.0.0.1:${server.address().port}/`)
  } finally {
    chromium.kill()
    await ended
    server.close()
    await rm(profile, { recursive: true, maxRetries: 10 })
  }
}
