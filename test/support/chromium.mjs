// Drives the built site in Chromium, for what a page test can't do: keep a page in the back/forward
// cache, or freeze its tab.
import { spawn } from "node:child_process"
import { once } from "node:events"
import { mkdtempSync, readFileSync, rmSync } from "node:fs"
import { createServer } from "node:http"
import { tmpdir } from "node:os"
import { extname, join } from "node:path"
import { setTimeout as sleep } from "node:timers/promises"

const types = { ".html": "text/html", ".js": "text/javascript", ".css": "text/css" }

// The clock stands still but for `pass`, so a slow machine gets the same times as a fast one.
const fakeClock = `{
  const start = Date.UTC(2027, 2, 1)
  Date.now = () => start + Number(localStorage.getItem("test-clock"))
}`

// `steps` gets a function that makes a browser with nothing saved, in which to open tabs.
export async function withChromium(steps) {
  const server = createServer((request, response) => {
    const path = request.url === "/" ? "/index.html" : request.url
    try {
      const body = path === "/elsewhere.html" ? "Elsewhere" : readFileSync(process.env.SITE + path)
      response.writeHead(200, { "content-type": types[extname(path)] ?? "text/plain" }).end(body)
    } catch {
      response.writeHead(404).end()
    }
  })
  await once(server.listen(0, "127.0.0.1"), "listening")
  const site = `http://127.0.0.1:${server.address().port}`

  const profile = mkdtempSync(join(tmpdir(), "mock-exam-"))
  const chromium = spawn(
    process.env.CHROME_PATH ?? process.env.CHROME ?? "chromium",
    ["--headless", "--no-sandbox", "--remote-debugging-pipe", `--user-data-dir=${profile}`],
    { stdio: ["ignore", "ignore", "ignore", "pipe", "pipe"] },
  )
  const send = connect(chromium.stdio[3], chromium.stdio[4])
  try {
    await steps(async () => {
      const context = await send("Target.createBrowserContext")
      return {
        openTab: () => openTab(send, context, site),
        close: () => send("Target.disposeBrowserContext", context),
      }
    })
  } finally {
    send("Browser.close").catch(() => {})
    await once(chromium, "close")
    server.close()
    rmSync(profile, { recursive: true, force: true, maxRetries: 5 })
  }
}

// Returns a function that sends a DevTools command, and gives its result.
function connect(commands, replies) {
  const waiting = new Map()
  let lastId = 0, unread = ""
  replies.setEncoding("utf8").on("data", text => {
    const messages = (unread + text).split("\0")
    unread = messages.pop()
    for (const message of messages.map(it => JSON.parse(it))) waiting.get(message.id)?.(message)
  })

  return (method, params = {}, sessionId) => new Promise((resolve, reject) => {
    const id = ++lastId
    setTimeout(() => reject(new Error(`${method} got no reply`)), 60_000).unref()
    waiting.set(id, ({ result, error }) => error ? reject(new Error(error.message)) : resolve(result))
    commands.write(JSON.stringify({ id, method, params, sessionId }) + "\0")
  })
}

async function openTab(sendToBrowser, context, site) {
  const window = { ...context, url: "about:blank", newWindow: true }
  const { targetId } = await sendToBrowser("Target.createTarget", window)
  const { sessionId } = await sendToBrowser("Target.attachToTarget", { targetId, flatten: true })
  const send = (method, params) => sendToBrowser(method, params, sessionId)
  await send("Page.enable")
  await send("Page.addScriptToEvaluateOnNewDocument", { source: fakeClock })

  const tab = {
    send,

    // Calls a function in the page.
    async run(code, ...values) {
      const expression = `(${code})(...${JSON.stringify(values)})`
      const reply = await send("Runtime.evaluate", { expression, awaitPromise: true, returnByValue: true })
      if (reply.exceptionDetails) throw new Error(reply.exceptionDetails.exception.description)
      return reply.result.value
    },

    async until(code, ...values) {
      for (let tries = 0; tries < 600; tries++) {
        if (await tab.run(code, ...values).catch(() => false)) return
        await sleep(25)
      }
      const screen = await tab.run(() => document.body.innerText)
      throw new Error(`Waited in vain for ${JSON.stringify(values)} on this screen:\n${screen}`)
    },

    async visit(path) {
      await send("Page.navigate", { url: site + path })
      await tab.until(path => location.pathname + location.hash === path, path)
    },

    async reload() {
      await tab.run(() => { window.isUnloaded = true })
      await send("Page.reload")
      await tab.until(() => !window.isUnloaded && document.querySelector("main") !== null)
    },

    sees: text => tab.until(text => document.body.innerText.includes(text), text),

    click: label => tab.until(label => {
      const controls = (document.querySelector(":modal") ?? document).querySelectorAll("a, button")
      const nameOf = it => it.ariaLabel ?? it.textContent.trim()
      const control = [...controls].find(it => nameOf(it) === label && !it.disabled)
      control?.click()
      return control !== undefined
    }, label),

    async type(label, text) {
      await tab.until(label => {
        const nameOf = it => it.ariaLabel ?? it.labels[0]?.textContent.trim()
        const field = [...document.querySelectorAll("input, textarea")].find(it => nameOf(it) === label)
        field?.focus()
        field?.select()
        return field !== undefined
      }, label)
      await send("Input.insertText", { text })
    },

    // The page asks before it's left for as long as it has something to save.
    hasSaved: () => tab.until(() => dispatchEvent(new Event("beforeunload", { cancelable: true }))),

    pass: seconds => tab.run(ms => {
      localStorage.setItem("test-clock", Number(localStorage.getItem("test-clock")) + ms)
    }, seconds * 1000),
  }

  return tab
}
