// Opens the page in a desktop's window, with reader.js watching it, and works its controls.
import assert from "node:assert/strict"
import { readFileSync } from "node:fs"
import { setTimeout as sleep } from "node:timers/promises"
import { withBrowser } from "./chromium.mjs"

export const canvas = `document.querySelector("canvas")`

// Calls `use` with a function that makes another window of the same browser each time.
export const withPages = use => withBrowser((openWindow, url) =>
  use(async screen => controlsOf(await openWindow(), url, screen)))

export const withPage = use => withPages(async newPage => use(await newPage()))

async function controlsOf(send, url, { width = 1440, height = 900, density = 2 } = {}) {
  async function run(expression) {
    const options = { expression, awaitPromise: true, returnByValue: true }
    const { result, exceptionDetails } = await send("Runtime.evaluate", options)
    assert(!exceptionDetails, `${expression}: ${result.description}`)
    return result.value
  }

  async function until(condition) {
    for (let tries = 0; !(await run(`Boolean(${condition})`)); tries++) {
      assert(tries < 1200, `gave up waiting for ${condition}`)
      await sleep(50)
    }
  }

  const play = seconds => run(`play(${seconds})`)
  const count = async () => Number((await run(`${canvas}.ariaLabel`)).match(/\d+/))
  const texts = css => run(`[...document.querySelectorAll("${css}")].map(it => it.textContent)`)
  const saved = () => run(`localStorage.getItem("office")`)
  const beforeLoading = source => send("Page.addScriptToEvaluateOnNewDocument", { source })
  const press = label => run(`[...document.querySelectorAll("button")]
    .find(it => (it.ariaLabel ?? it.textContent) === "${label}").click(), settle()`)

  // What can be read on the page's canvas, or on another picture.
  const read = (picture = canvas) => run(`readCanvas(${picture})`)
  const find = async (words, picture) => (await read(picture)).find(it => it.words === words)
  const calendar = async () =>
    (await read()).map(it => it.words).join(" ").match(/[A-Z]{3} \d{4} \d+ \w+/)?.[0]

  async function openPaused() {
    await send("Page.navigate", { url })
    await until(canvas)
    await press("Pause")
    await play(3)
  }

  // The picture is noted before it's encoded, and the button drops presses until that's done.
  async function savePicture() {
    await run("window.savedPicture = null")
    await press("Save the map")
    await until(`window.savedPicture && !document.querySelector("button[aria-busy=true]")`)
  }

  async function useMouse(types, pixel, buttons) {
    const box = await run(`${canvas}.getBoundingClientRect().toJSON()`)
    const place = { x: box.x + pixel.x / density, y: box.y + pixel.y / density }
    for (const type of types) await send("Input.dispatchMouseEvent", { type, ...place, ...buttons })
    await run("settle()")
  }

  const click = pixel =>
    useMouse(["mousePressed", "mouseReleased"], pixel, { button: "left", clickCount: 1 })
  const pixelOf = (x, y) => run(`pixelOf(${canvas}, ${x}, ${y})`)
  const clickFloor = async (x, y) => click(await pixelOf(x, y))
  const hoverFloor = async (x, y) => useMouse(["mouseMoved"], await pixelOf(x, y))

  // This returns once the browser has given the page its canvases back.
  async function restartGraphics() {
    await run(`window.restored = new Set()
      for (const it of [${canvas}, mapLayer(${canvas})]) {
        it.addEventListener("contextrestored", () => restored.add(it), { once: true })
      }`)
    await send("Browser.crashGpuProcess")
    for (let tries = 0; (await run("restored.size")) < 2; tries++) {
      assert(tries < 1200, "the browser didn't restore its canvases")
      await play(0.25)
      await sleep(50)
    }
  }

  await send("Page.enable")
  await send("Emulation.setDeviceMetricsOverride", {
    width, height, deviceScaleFactor: density, mobile: false,
  })
  await beforeLoading(readFileSync("test/support/reader.js", "utf8"))
  return {
    send, run, until, play, count, texts, saved, read, find, calendar, beforeLoading, press,
    openPaused, savePicture, click, clickFloor, hoverFloor, restartGraphics,
  }
}
