#!/usr/bin/env node
// Reads what the built page's canvas shows of a station, before and after it opens.
import assert from "node:assert/strict"
import { setTimeout as sleep } from "node:timers/promises"
import { canvas, withPage } from "./support/page.mjs"

const name = "Get the Small One"

await withPage(async ({
  run, play, texts, find, calendar, press, openPaused, savePicture, click, clickFloor, hoverFloor,
}) => {
  // Its name can be read, and this returns how strongly.
  async function expectStation(when, dashedRings, picture = canvas) {
    console.log(when)
    const lettering = await find(name, picture)
    assert(lettering, "its name can't be read")
    assert.deepEqual(await run(`readDashedRings(${picture})`), dashedRings)
    return lettering.contrast
  }

  await openPaused()
  await press("Next call")
  await play(3)
  assert.equal(await find(name), undefined)

  await hoverFloor(36, 11)
  for (let tries = 0; tries < 200 && !(await find(name)); tries++) {
    await sleep(50)
    await play(0.25)
  }
  await expectStation("in the preview", [[40, 9]])
  assert.deepEqual(await texts("li .name"), ["Hello, It's Me"])

  await clickFloor(36, 11)
  await play(3)
  const pale = await expectStation("on the map", [[40, 9]])
  await savePicture()
  const paleInPicture = await expectStation("in the saved picture", [[40, 9]], "savedPicture")

  await click(await find(name))
  await play(1)
  await expectStation("once it's touched", [[40, 9]])
  assert.deepEqual(await texts(".call p"), ["Opens January 1995", "He hasn't made this call yet."])
  assert.equal(await calendar(), "OCT 1994 3 Monday")

  await press("Play")
  await play(12)
  assert((await texts(".today span")).includes("Night service"))
  await expectStation("at night", [[40, 9]])

  await press("Pause")
  await press("Next call")
  await press("Next call")

  // His bubble might hide the name, and there's none while a call is recalled.
  await run(`document.querySelector("#stop-27-11 button").click()`)
  await play(3)
  assert(await expectStation("once it's open", []) > 1.2 * pale)
  await savePicture()
  assert(await expectStation("and in the saved picture", [], "savedPicture") > 1.2 * paleInPicture)

  await click(await find(name))
  await play(1)
  assert.equal(await calendar(), "DEC 1994 16 Friday")
})
