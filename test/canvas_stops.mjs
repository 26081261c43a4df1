#!/usr/bin/env node
// Clicks on every ring and word that the built page draws on its map, on the day that it's first
// drawn. They're found by watching the painter, so a new kind of stop is tried too.
import assert from "node:assert/strict"
import { canvas, withPage } from "./support/page.mjs"

await withPage(async ({ run, play, texts, press, openPaused, click }) => {
  const state = async () => `${await run(`${canvas}.ariaLabel`)} ${await texts(".toast")}`
  const tried = new Map()

  await openPaused()
  for (let calls = 0; calls <= 40; calls++) {
    if (calls > 0) await press("Next call")
    await play(1)
    const before = await state()
    for (const { what, place, pixels } of await run(`readMarks(${canvas})`)) {
      if (tried.has(`${what} at ${place}`)) continue
      tried.set(`${what} at ${place}`, what)
      for (const pixel of pixels) {
        await click(pixel)
        assert.equal(await state(), before, `after ${calls} calls, ${what} at ${place} is floor`)

        // While a call is recalled, no click builds.
        if ((await texts(".call button")).includes("Back to today")) await press("Back to today")
      }
    }
  }

  // There are 40 stations, the terminus, 15 stops, and two interchanges at two lengths each.
  const marks = [...tried.values()]
  assert.equal(marks.filter(what => what === "a ring").length, 60)
  for (const words of ["Change Here for Mum", "Pass It On", "Fax", "Did You Eat"]) {
    assert(marks.includes(words), `${words} wasn't found`)
  }
})
