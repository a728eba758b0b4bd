#!/usr/bin/env node
// At any of its addresses, the built page has to open from its offline copy when its host stalls or
// fails. A page test has no service worker, so this drives Chromium itself.
import { spawn } from "node:child_process"
import { once } from "node:events"
import { mkdtemp, readFile, rm } from "node:fs/promises"
import { createServer } from "node:http"
import { tmpdir } from "node:os"
import { extname, join } from "node:path"
import { setTimeout as sleep } from "node:timers/promises"

const types = { ".html": "text/html", ".js": "text/javascript" }

// Each page is tried in each folder, under each fault.
const folders = ["/", "/tally/"]
const pages = ["", "index.html", "?from=depot#top", "index.html?from=depot#top"]

// What the host does with a request, in place of serving it.
const faults = {
  "drops the connection": response => response.destroy(),
  "answers 503": response => response.writeHead(503).end("Service unavailable"),
  "stops partway": response => response.writeHead(200, { "content-type": "text/html" }).write("<"),
  "never answers": () => {},
}

// Serves the site in a folder. Each host has its own port, and so its own storage and offline copy.
async function startHost(folder) {
  const host = { fault: null }
  const server = createServer(async (request, response) => {
    if (host.fault) return host.fault(response)
    const path = new URL(request.url, host.origin).pathname
    const name = path.slice(folder.length) || "index.html"
    const body = await readFile(join(process.env.SITE, name)).catch(() => null)
    if (!path.startsWith(folder) || !body) return response.writeHead(404).end()

    // The browser's own cache mustn't stand in for the offline copy.
    const type = types[extname(name)] ?? "text/plain"
    response.writeHead(200, { "content-type": type, "cache-control": "no-store" }).end(body)
  })
  await once(server.listen(0, "127.0.0.1").unref(), "listening")
  host.origin = `http://127.0.0.1:${server.address().port}`
  return host
}

async function startBrowser() {
  const profile = await mkdtemp(join(tmpdir(), "weak-signal-"))
  const sandbox = process.env.STET_NO_BROWSER_SANDBOX ? ["--no-sandbox"] : []
  const chromium = spawn(
    process.env.CHROME_PATH ?? process.env.CHROME ?? "chromium",
    ["--headless", "--remote-debugging-pipe", `--user-data-dir=${profile}`, ...sandbox],
    { stdio: ["ignore", "ignore", "ignore", "pipe", "pipe"] },
  )
  const waiting = new Map()
  let lastId = 0
  let unread = ""
  chromium.stdio[4].setEncoding("utf8").on("data", text => {
    const messages = (unread + text).split("\0")
    unread = messages.pop()
    for (const { id, result } of messages.map(message => JSON.parse(message))) {
      waiting.get(id)?.(result)
    }
  })

  const send = (method, params, sessionId) => new Promise(resolve => {
    waiting.set(++lastId, resolve)
    chromium.stdio[3].write(JSON.stringify({ id: lastId, method, params, sessionId }) + "\0")
  })

  async function stop() {
    send("Browser.close")
    await once(chromium, "exit")
    await rm(profile, { recursive: true, maxRetries: 5 })
  }

  return { send, stop }
}

async function openTab(browser, url) {
  const { targetId } = await browser.send("Target.createTarget", { url, newWindow: true })
  const { sessionId } = await browser.send("Target.attachToTarget", { targetId, flatten: true })
  const send = (method, params) => browser.send(method, params, sessionId)

  // A tab that's stuck loading doesn't answer.
  async function run(expression) {
    const reply = await Promise.race([send("Runtime.evaluate", { expression }), sleep(1000)])
    return reply?.result.value
  }

  async function until(what, expression, seconds) {
    const deadline = Date.now() + seconds * 1000
    while (!await run(expression)) {
      if (Date.now() > deadline) throw Error(`${what} didn't show within ${seconds} seconds`)
      await sleep(100)
    }
  }

  return {
    async tap(...labels) {
      for (const label of labels) {
        const button = `[...document.querySelectorAll("button:enabled")]
          .find(button => [button.id, button.textContent].includes(${JSON.stringify(label)}))`
        await until(label, `!!${button}`, 30)
        await run(`${button}.click()`)
      }
    },

    // The mark tells the old document from the new one.
    async reloadAndExpect(count) {
      await run("window.isOld = true")
      send("Page.reload")
      const shown = `document.querySelector(".count")?.textContent`
      await until(count, `!window.isOld && ${shown} == ${JSON.stringify(count)}`, 10)
    },
  }
}

async function check(browser, folder, page) {
  const host = await startHost(folder)
  const tab = await openTab(browser, host.origin + folder + page)
  await tab.tap("Start the test", ..."2.69", "Save reading", "valve-1", ..."2.45", "Save reading")
  await sleep(5000)
  await tab.reloadAndExpect("1 valve shut")

  for (const [name, fault] of Object.entries(faults)) {
    host.fault = fault
    await tab.reloadAndExpect("1 valve shut").catch(error => {
      console.error(`At ${folder}${page}, when the host ${name}: ${error.message}`)
      process.exitCode = 1
    })
  }
}

const browser = await startBrowser()
try {
  for (const folder of folders) {
    await Promise.all(pages.map(page => check(browser, folder, page)))
  }
} finally {
  await browser.stop()
}
process.exit()
