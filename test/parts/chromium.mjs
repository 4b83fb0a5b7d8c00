// Serves the built page on the loopback address, and drives it in Chromium by real keys and clicks.
import { spawn } from "node:child_process"
import { once } from "node:events"
import fs from "node:fs"
import http from "node:http"
import os from "node:os"
import path from "node:path"
import { setTimeout as sleep } from "node:timers/promises"

const types = { ".js": "text/javascript", ".css": "text/css", ".html": "text/html" }

export async function until(what, condition) {
  for (const end = Date.now() + 120_000; Date.now() < end; await sleep(5)) {
    if (await condition()) return
  }

  throw new Error(`gave up waiting for ${what}`)
}

// `work` is given a function that starts a browser with nothing in it, and a folder for its files.
export async function withSite(site, work) {
  const server = http.createServer((request, reply) => {
    let file = path.join(site, new URL(request.url, "http://page").pathname)
    if (!fs.statSync(file, { throwIfNoEntry: false })?.isFile()) file = `${site}/index.html`
    reply.setHeader("content-type", types[path.extname(file)] ?? "image/svg+xml")
    reply.end(fs.readFileSync(file))
  })

  await once(server.listen(0, "127.0.0.1"), "listening")
  const origin = `http://127.0.0.1:${server.address().port}`
  const folder = fs.mkdtempSync(path.join(os.tmpdir(), "piecework-"))
  const running = []
  try {
    await work(() => startBrowser(origin, fs.mkdtempSync(`${folder}/browser-`), running), folder)
  } finally {
    // Chromium's helpers share its standard error, so that closes only when they've all ended.
    await Promise.all(running.map(child => child.kill() && once(child, "close")))
    server.close()
    fs.rmSync(folder, { recursive: true, force: true })
  }
}

async function startBrowser(origin, folder, running) {
  const flags = ["--headless", "--remote-debugging-pipe", `--user-data-dir=${folder}`]
  flags.push("--window-size=1280,900")
  if (process.getuid() === 0) flags.push("--no-sandbox")
  const child = spawn(process.env.CHROME_PATH ?? "chromium", flags, {
    stdio: ["ignore", "ignore", "pipe", "pipe", "pipe"],
  })

  await once(child, "spawn")
  running.push(child)
  child.stderr.resume()
  const waiting = new Map()
  let lastId = 0, unread = ""
  const send = (method, params, sessionId) => new Promise((resolve, reject) => {
    waiting.set(++lastId, it => it.error ? reject(new Error(it.error.message)) : resolve(it.result))
    child.stdio[3].write(JSON.stringify({ id: lastId, method, params, sessionId }) + "\0")
  })

  child.stdio[4].setEncoding("utf8").on("data", chunk => {
    const messages = (unread + chunk).split("\0")
    unread = messages.pop()
    for (const message of messages.map(it => JSON.parse(it))) {
      waiting.get(message.id)?.(message)

      // The clerk leaves even when the browser asks her not to.
      if (message.method === "Page.javascriptDialogOpening") {
        send("Page.handleJavaScriptDialog", { accept: true }, message.sessionId)
      }
    }
  })

  const downloads = fs.mkdtempSync(`${folder}/downloads-`)
  await send("Browser.setDownloadBehavior", { behavior: "allow", downloadPath: downloads })
  return {
    async download() {
      const find = () => fs.readdirSync(downloads).find(name => name.endsWith(".json"))
      await until("a download", find)
      return `${downloads}/${find()}`
    },
    async openTab() {
      const blank = { url: "about:blank", newWindow: true }
      const { targetId } = await send("Target.createTarget", blank)
      const { sessionId } = await send("Target.attachToTarget", { targetId, flatten: true })
      await send("Page.enable", {}, sessionId)
      await send("Emulation.setFocusEmulationEnabled", { enabled: true }, sessionId)
      return tabOf(origin, (method, params) => send(method, params, sessionId))
    },
  }
}

function tabOf(origin, send) {
  // Runs a function in the page.
  const run = async (code, ...values) => {
    const expression = `(${code})(...${JSON.stringify(values)})`
    const answer = await send("Runtime.evaluate", { expression, returnByValue: true })
    if (answer.exceptionDetails) throw new Error(answer.result.description)
    return answer.result.value
  }

  // A page that's being left shows nothing, and can't always be asked.
  const see = text => until(`“${text}”`, () =>
    run(it => !window.isLeft && document.body.textContent.includes(it), text).catch(() => false))

  return {
    see,
    texts: css => run(it => [...document.querySelectorAll(it)].map(e => e.textContent), css),
    async visit(address, text) {
      await run(() => window.isLeft = true)
      await send("Page.navigate", { url: origin + address })
      await see(text)
    },
    async click(css, text = "") {
      const point = await run((css, text) => {
        const all = [...document.querySelectorAll(css)]
        const box = all.findLast(it => it.textContent.includes(text)).getBoundingClientRect()
        return { x: box.x + box.width / 2, y: box.y + box.height / 2 }
      }, css, text)

      for (const type of ["mousePressed", "mouseReleased"]) {
        await send("Input.dispatchMouseEvent", { type, ...point, button: "left", clickCount: 1 })
      }
    },
    fill: (css, text) => run((css, text) => {
      const field = document.querySelector(css)
      field.value = text
      field.dispatchEvent(new Event("input", { bubbles: true }))
    }, css, text),
    // Each line ends with Enter, and no key waits for the one before it.
    type: lines => Promise.all(lines.flatMap(line => [...line, "Enter"]).flatMap(key => {
      const press = key === "Enter" ? { text: "\r", windowsVirtualKeyCode: 13 } : { text: key }
      return ["keyDown", "keyUp"].map(type => send("Input.dispatchKeyEvent", { type, key, ...press }))
    })),
    async chooseFile(file) {
      const expression = "document.querySelector('[type=file]')"
      const { result } = await send("Runtime.evaluate", { expression })
      await send("DOM.setFileInputFiles", { objectId: result.objectId, files: [file] })
    },
  }
}
