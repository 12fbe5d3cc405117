#!/usr/bin/env node
// A page test can only hide a tab, which takes its focus too. So this opens the built site in
// Chromium, and does each of those alone while Space is held.
import assert from "node:assert/strict"
import { spawn } from "node:child_process"
import { once } from "node:events"
import { mkdtemp, readFile, rm } from "node:fs/promises"
import { createServer } from "node:http"
import { tmpdir } from "node:os"
import { extname, join } from "node:path"
import { text } from "node:stream/consumers"

// This runs in the browser, on a page that has the game's window in a frame.
async function play() {
  const game = frames[0]
  const shown = selector => game.document.querySelector(selector)?.textContent
  const space = type => game.document.querySelector("main")
    .dispatchEvent(new game.KeyboardEvent(type, { key: " ", bubbles: true, cancelable: true }))

  async function expectSoon(what, isTrue) {
    for (let waited = 0; !isTrue(); waited += 20) {
      if (waited > 20_000) throw new Error(`expected ${what}`)
      await new Promise(resume => setTimeout(resume, 20))
    }
  }

  async function wind() {
    game.focus()
    await expectSoon("the game to get the focus", () => game.document.hasFocus())
    space("keydown")
    await expectSoon("Space to wind the pusher", () => shown(".advice") === "Let go to shove")
  }

  const blur = () => document.querySelector("input").focus()
  const hide = () => game.document.dispatchEvent(new Event("visibilitychange", { bubbles: true }))

  await expectSoon("the game to load", () => shown(".caption") === "Hold to wind")
  for (const leave of [blur, hide, blur]) {
    await wind()
    leave()
    await expectSoon(`a ${leave.name} to unwind`, () => shown(".caption") === "Hold to wind")
    space("keyup")
  }

  await wind()
  space("keyup")
  await expectSoon("a shove to land", () => shown(".outcome").includes("You held for"))
  return `${game.document.querySelectorAll(".pin").length} try recorded`
}

const harness = `<!doctype html><input><iframe src="/" width="1000" height="700"></iframe><script>
  (${play})().catch(String).then(body => fetch("/result", { method: "POST", body }))
</script>`

const types = { ".html": "text/html", ".js": "text/javascript", ".css": "text/css" }
const result = Promise.withResolvers()

const server = createServer(async (request, response) => {
  const { pathname } = new URL(request.url, "http://127.0.0.1")
  const path = pathname === "/" ? "/index.html" : pathname
  if (path === "/result") result.resolve(await text(request))
  const body = path === "/harness.html"
    ? harness
    : await readFile(join(process.env.SITE, path)).catch(() => "")
  response.writeHead(body ? 200 : 404, { "content-type": types[extname(path)] ?? "text/plain" })
  response.end(body)
})
await once(server.listen(0, "127.0.0.1"), "listening")

// Chromium can't have its own sandbox as root. It opens nothing but this site.
const profile = await mkdtemp(join(tmpdir(), "toast-"))
const browser = spawn(process.env.CHROME_PATH ?? "chromium", [
  "--headless",
  "--disable-background-networking",
  `--user-data-dir=${profile}`,
  ...(process.getuid() === 0 ? ["--no-sandbox"] : []),
  `http://127.0.0.1:${server.address().port}/harness.html`,
], { stdio: "ignore", timeout: 120_000 })
const exited = once(browser, "exit").then(() => "Chromium ended without a result")

try {
  assert.equal(await Promise.race([result.promise, exited]), "1 try recorded")
} finally {
  browser.kill()
  server.close()
  await exited
  await rm(profile, { recursive: true, force: true, maxRetries: 10 })
}
