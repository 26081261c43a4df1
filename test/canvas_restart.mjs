#!/usr/bin/env node
// The browser changes the canvases under a page that's at rest, and nothing is touched.
import assert from "node:assert/strict"
import { canvas, withPages } from "./support/page.mjs"

const desktop = { density: 1 }
const phone = { width: 390, height: 800, density: 1 }
const wrong = []

// Each has a browser of its own, since Chromium gives up on graphics that keep crashing.
const afterCalls = (calls, screen, use) => withPages(async newPage => {
  const page = await newPage(screen)
  await page.openPaused()
  for (let made = 0; made < calls; made++) await page.press("Next call")
  await page.play(10)
  await use(page)
})

// A restart of its graphics wipes them all.
async function expectComesBack(when, { run, play, restartGraphics }, picture = canvas) {
  await play(3)
  const before = await run(`${picture}.toDataURL()`)
  await restartGraphics()
  await play(0.25)
  if (await run(`${picture}.toDataURL()`) !== before) wrong.push(when)
}

await afterCalls(21, desktop, async page => {
  await expectComesBack("paused", page)
  await expectComesBack("a second time", page)
})

await afterCalls(3, desktop, async page => {
  await page.clickFloor(27, 11)
  await expectComesBack("while a call is recalled", page)
})

// The weather moves while it's playing, so this compares just the map.
await afterCalls(40, phone, async page => {
  await page.press("Play")
  await page.play(16)
  await expectComesBack("playing, at the end", page, `mapLayer(${canvas})`)
})

// At 200% this canvas has as many pixels as it had, and a view that's been moved keeps its place.
await afterCalls(1, { width: 500, height: 1000, density: 1 }, async ({ send, run, play, press }) => {
  await press("Zoom in")
  await play(12)
  const before = await run(`pixelOf(${canvas}, 50, 1).x`)
  await send("Emulation.setDeviceMetricsOverride", {
    width: 250, height: 500, deviceScaleFactor: 2, mobile: false,
  })
  await play(0.25)
  if (Math.abs(await run(`pixelOf(${canvas}, 50, 1).x`) - 2 * before) > 1) wrong.push("zoomed")
})

assert(wrong.length === 0, `the map wasn't drawn again: ${wrong.join("; ")}`)
