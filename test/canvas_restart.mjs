#!/usr/bin/env node
// Restarts the browser's graphics, which wipes every canvas, and touches nothing.
import assert from "node:assert/strict"
import { canvas, withPages } from "./support/page.mjs"

await withPages(async newPage => {
  async function expectComesBack({ run, play, restartGraphics }) {
    const picture = () => run(`${canvas}.toDataURL()`)
    await play(10)
    const before = await picture()
    await restartGraphics()
    await play(0.25)
    assert(await picture() === before, "the picture hasn't come back as it was")
  }

  const page = await newPage({ density: 1 })
  await page.openPaused()
  for (let calls = 0; calls < 21; calls++) await page.press("Next call")
  await expectComesBack(page)
})
