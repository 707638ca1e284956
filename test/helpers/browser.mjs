// Opens the built site in Chromium, for what needs real files, real downloads or real time.
import { spawn } from "node:child_process"
import fs from "node:fs"
import http from "node:http"
import os from "node:os"
import path from "node:path"
import { setTimeout as sleep } from "node:timers/promises"

const types = { ".html": "text/html", ".js": "text/javascript", ".css": "text/css" }

const keys = {
  space: { key: " ", code: "Space", text: " ", windowsVirtualKeyCode: 32 },
  enter: { key: "Enter", code: "Enter", text: "\r", windowsVirtualKeyCode: 13 },
  f: { key: "f", code: "KeyF", text: "f", windowsVirtualKeyCode: 70 },
}

// Two inputs as one act, with `second` made `ms` after `first`, without waiting for it. Each is told
// its time.
export const twoInputs = (first, second, ms = 80) => async () => {
  const at = Date.now()
  await Promise.all([first(at), sleep(ms).then(() => second(at + ms))])
}

export async function until(what, condition) {
  for (const deadline = Date.now() + 120_000; !(await condition()); await sleep(20)) {
    if (Date.now() > deadline) throw new Error(`gave up waiting for ${what}`)
  }
}

// Calls `steps` with a folder for its files, the downloads so far, and a way to open a window.
export async function withBrowser(steps) {
  const folder = fs.mkdtempSync(path.join(os.tmpdir(), "prompter-"))
  const server = http.createServer((request, response) => {
    const file = path.join(process.env.SITE, request.url === "/" ? "index.html" : request.url)
    if (!fs.existsSync(file)) return response.writeHead(404).end()
    response.writeHead(200, { "content-type": types[path.extname(file)] ?? "text/plain" })
    response.end(fs.readFileSync(file))
  })
  await new Promise(ready => server.listen(0, "127.0.0.1", ready))

  const flags = ["--headless", "--remote-debugging-pipe", "--mute-audio", `--user-data-dir=${folder}/user`]
  if (process.getuid() === 0) flags.push("--no-sandbox") // It won't start as root otherwise.
  const chromium = spawn(process.env.CHROME_PATH ?? "chromium", flags, {
    stdio: ["ignore", "ignore", "ignore", "pipe", "pipe"],
    detached: true, // Its own processes can then be ended with it, and write no more to the folder.
  })
  const exited = new Promise(done => chromium.on("exit", done))

  const waiting = new Map(), downloads = [], errors = []
  let unread = "", count = 0
  chromium.stdio[4].setEncoding("utf8").on("data", text => {
    const messages = (unread + text).split("\0")
    unread = messages.pop()
    for (const { id, method, params, result, error } of messages.map(it => JSON.parse(it))) {
      if (id) waiting.get(id)(result, error)
      if (method === "Browser.downloadProgress" && params.state === "completed") {
        downloads.push(path.join(folder, params.guid))
      }
      if (method === "Runtime.exceptionThrown") errors.push(params)
      if (method === "Runtime.consoleAPICalled" && params.type === "error") errors.push(params)
    }
  })

  const send = (method, params = {}, sessionId) => new Promise((resolve, reject) => {
    waiting.set(++count, (result, error) => error ? reject(new Error(error.message)) : resolve(result))
    chromium.stdio[3].write(JSON.stringify({ id: count, method, params, sessionId }) + "\0")
  })

  async function open(screen, saved = {}) {
    const { targetId } = await send("Target.createTarget", { url: "about:blank", newWindow: true, width: 1280, height: 900 })
    const { sessionId } = await send("Target.attachToTarget", { targetId, flatten: true })
    const call = (method, params) => send(method, params, sessionId)
    const evaluate = async (expression, returnByValue) => {
      const options = { expression, returnByValue, awaitPromise: true, userGesture: true }
      const { result, exceptionDetails } = await call("Runtime.evaluate", options)
      if (exceptionDetails) throw new Error(`${expression}: ${result.description}`)
      return result
    }

    const run = async (code, ...args) => (await evaluate(`(${code})(...${JSON.stringify(args)})`, true)).value
    const shows = text => run(it => document.body?.textContent.includes(it), text)
    const page = {
      run,
      shows,
      waitFor: text => until(`“${text}”`, () => shows(text)),
      click: label => run(it => [...document.querySelectorAll("button")]
        .find(button => (button.ariaLabel ?? button.textContent).trim().startsWith(it)).click(), label),
      async choose(file, selector = ".recording input[type=file]") {
        const { objectId } = await evaluate(`document.querySelector(${JSON.stringify(selector)})`, false)
        await call("DOM.setFileInputFiles", { files: [file], objectId })
      },
      texts: selector => run(it => [...document.querySelectorAll(it)].map(found => found.textContent), selector),
      drawn: () => run(() => new Promise(done => requestAnimationFrame(() => setTimeout(done)))),
      valueOf: label => run(it => document.querySelector(`[aria-label="${it}"]`).value, label),
      async type(label, text) {
        await run(it => {
          const field = document.querySelector(`[aria-label="${it}"]`)
          field.focus()
          field.select()
        }, label)
        await call("Input.insertText", { text })
      },
      pick: (label, value) => run((it, value) => {
        const select = document.querySelector(`[aria-label="${it}"]`)
        select.value = value
        select.dispatchEvent(new Event("change", { bubbles: true }))
      }, label, value),
      slate: async () => (await page.texts(".slate"))[0],

      // Leaves the booth showing for this long, then acts, and gives the slate that's drawn next.
      async slateAfter(ms, act) {
        await page.drawn()
        await sleep(ms)
        await act()
        await page.drawn()
        return page.slate()
      },
      async reload() {
        await run(() => window.isOld = true)
        await call("Page.reload")
        await until("the reload", () => run(() => !window.isOld).catch(() => false))
        await page.waitFor("Running order")
      },

      // Runs `start`, and holds up the read of a file that comes `after` so many others. Gives a
      // function that lets it go on.
      async holdRead(start, { after }) {
        await run(readsLeft => {
          const { arrayBuffer } = Blob.prototype
          window.resume = null
          Blob.prototype.arrayBuffer = async function () {
            if (readsLeft-- === 0) await new Promise(resume => window.resume = resume)
            return arrayBuffer.call(this)
          }
        }, after)
        await start()
        await until("the read to be held", () => run(() => resume !== null))
        return () => run(() => resume())
      },
      slowDown: rate => call("Emulation.setCPUThrottlingRate", { rate }),

      // These two are real input, made at the time `at`. It waits its turn if the page is busy.
      press: (key, at = Date.now()) => Promise.all(["keyDown", "keyUp"].map(type =>
        call("Input.dispatchKeyEvent", { type, ...keys[key], timestamp: at / 1000 }))),
      clickAt: (point, at = Date.now()) => Promise.all(["mousePressed", "mouseReleased"].map(type =>
        call("Input.dispatchMouseEvent", { type, ...point, button: "left", clickCount: 1, timestamp: at / 1000 }))),
      middleOf: selector => run(it => {
        const element = document.querySelector(it)
        element.scrollIntoView({ block: "nearest" })
        const { x, y, width, height } = element.getBoundingClientRect()
        return { x: x + width / 2, y: y + height / 2 }
      }, selector),
    }

    await call("Runtime.enable")
    await call("Page.navigate", { url: `http://127.0.0.1:${server.address().port}/` })
    await page.waitFor("Running order")
    if (saved.script) {
      fs.writeFileSync(`${folder}/course.json`, JSON.stringify(saved))
      await page.choose(`${folder}/course.json`, "input[type=file]")
      await until("the backup", () => run(it => document.querySelector("textarea").value === it, saved.script))
    }

    await page.click(screen)
    return page
  }

  try {
    await send("Browser.setDownloadBehavior", { behavior: "allowAndName", downloadPath: folder, eventsEnabled: true })
    await steps({ folder, downloads, open })
    if (errors.length > 0) throw new Error(`the page had errors: ${JSON.stringify(errors)}`)
  } finally {
    process.kill(-chromium.pid, "SIGKILL")
    await exited
    server.close()
    fs.rmSync(folder, { recursive: true, maxRetries: 10 })
  }
}
