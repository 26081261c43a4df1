#!/usr/bin/env node
// Takes back a double click, and compares every pixel of the map and of the saved picture.
import assert from "node:assert/strict"
import { createHash } from "node:crypto"
import { canvas, withPage } from "./support/page.mjs"

await withPage(async ({ run, play, count, press, openPaused, savePicture, clickFloor }) => {
  const digest = async picture =>
    createHash("sha256").update(await run(`${picture}.toDataURL()`)).digest("hex")

  async function pictures() {
    await play(4)
    await savePicture()
    return { map: await digest(`mapLayer(${canvas})`), saved: await digest("savedPicture") }
  }

  await openPaused()
  for (let calls = 0; calls < 21; calls++) await press("Next call")
  const before = await pictures()

  await clickFloor(66, 17)
  const withOne = await pictures()
  await clickFloor(66, 17)
  const withTwo = await pictures()
  assert.equal(await count(), 48)
  for (const kind of ["map", "saved"]) {
    assert.equal(new Set([before, withOne, withTwo].map(it => it[kind])).size, 3)
  }

  await press("Take it back")
  assert.equal(await count(), 47)
  assert.deepEqual(await pictures(), withOne)

  await press("Take it back")
  assert.equal(await count(), 46)
  assert.deepEqual(await pictures(), before)
})
