// Opens the page in a desktop's window, with reader.js watching it, and works its controls.
import assert from "node:assert/strict"
import { readFileSync } from "node:fs"
import { setTimeout as sleep } from "node:timers/promises"
import { withTab } from "./chromium.mjs"

const density = 2

export const canvas = `document.querySelector("canvas")`

export const withPage = use => withTab(async (send, url) => {
  async function run(expression) {
    const options = { expression, awaitPromise: true, returnByValue: true }
    const { result, exceptionDetails } = await send("Runtime.evaluate", options)
    assert(!exceptionDetails, `${expression}: ${result.description}`)
    return result.value
  }

  async function until(condition) {
    for (let tries = 0; !(await run(`Boolean(${condition})`)); tries++) {
      assert(tries < 1200, `gave up waiting for ${condition}`)
      await sleep(50)
    }
  }

  const play = seconds => run(`play(${seconds})`)
  const texts = css => run(`[...document.querySelectorAll("${css}")].map(it => it.textContent)`)
  const beforeLoading = source => send("Page.addScriptToEvaluateOnNewDocument", { source })
  const press = label => run(`[...document.querySelectorAll("button")]
    .find(it => (it.ariaLabel ?? it.textContent) === "${label}").click()`)

  async function openPaused() {
    await send("Page.navigate", { url })
    await until(canvas)
    await press("Pause")
    await play(3)
  }

  // The picture is noted before it's encoded, and the button drops presses until that's done.
  async function savePicture() {
    await run("window.savedPicture = null")
    await press("Save the map")
    await until(`window.savedPicture && !document.querySelector("button[aria-busy=true]")`)
  }

  async function useMouse(types, pixel, buttons) {
    const box = await run(`${canvas}.getBoundingClientRect().toJSON()`)
    const place = { x: box.x + pixel.x / density, y: box.y + pixel.y / density }
    for (const type of types) await send("Input.dispatchMouseEvent", { type, ...place, ...buttons })
  }

  const hover = pixel => useMouse(["mouseMoved"], pixel)
  const click = pixel =>
    useMouse(["mousePressed", "mouseReleased"], pixel, { button: "left", clickCount: 1 })

  await send("Page.enable")
  await send("Emulation.setDeviceMetricsOverride", {
    width: 1440, height: 900, deviceScaleFactor: density, mobile: false,
  })
  await beforeLoading(readFileSync("test/support/reader.js", "utf8"))
  await use({ run, play, texts, beforeLoading, press, openPaused, savePicture, hover, click })
})
