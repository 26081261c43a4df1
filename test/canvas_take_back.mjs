#!/usr/bin/env node
// Takes back a double click, and compares every pixel of the map and of the saved picture.
import assert from "node:assert/strict"
import { createHash } from "node:crypto"
import { canvas, withPage } from "./support/page.mjs"

await withPage(async ({ run, play, count, press, openPaused, savePicture, click }) => {
  const digest = async picture =>
    createHash("sha256").update(await run(`${picture}.toDataURL()`)).digest("hex")

  async function pictures() {
    await play(4)
    await savePicture()
    return { map: await digest(`mapLayer(${canvas})`), saved: await digest("savedPicture") }
  }

  await openPaused()
  for (let calls = 0; calls < 21; calls++) await press("Next call")
  const before = await pictures()

  // Dot's door is at (56, 17), so (66, 17) is ten steps along her line.
  const rings = await run(`readMarks(${canvas}).filter(it => it.what === "a ring")`)
  const ringAt = place => rings.find(it => `${it.place}` === place).pixels[0]
  const door = ringAt("56,17")
  const step = (door.x - ringAt("27,11").x) / 29
  const place = { x: door.x + 10 * step, y: door.y }

  await click(place)
  const withOne = await pictures()
  await click(place)
  const withTwo = await pictures()
  assert.equal(await count(), 48)
  for (const kind of ["map", "saved"]) {
    assert.equal(new Set([before, withOne, withTwo].map(it => it[kind])).size, 3)
  }

  await press("Take it back")
  assert.equal(await count(), 47)
  assert.deepEqual(await pictures(), withOne)

  await press("Take it back")
  assert.equal(await count(), 46)
  assert.deepEqual(await pictures(), before)
})
