#!/usr/bin/env node
// Reads the names on the built page's canvas. Stet's page tests can only ask for a pixel at a time.
import assert from "node:assert/strict"
import { readFileSync } from "node:fs"
import { canvas, withPage } from "./support/page.mjs"

const busyOffice = readFileSync("site/src/samples/busy_office.json", "utf8")
const christmasOffice = readFileSync("site/src/samples/christmas_office.json", "utf8")

// This has the story's forty names, even those that are still to come, and the first of the others.
const busyNames = JSON.parse(busyOffice).cubicles.flatMap(it => it.station?.name ?? [])
const knownNames = [...busyNames, "What Lunchtime's For"]

// A name has seven columns across the line from its cubicle, and two rows, or three beside it.
function roomFor(name) {
  const { center, station } = JSON.parse(busyOffice).cubicles.find(it => it.station?.name === name)
  const { x, y } = station.platform
  const middle = { x: x + 4 * Math.sign(x - center.x), y: y + 1.5 * Math.sign(y - center.y) }
  const reach = y === center.y ? 1.5 : 1
  return { left: middle.x - 3.5, right: middle.x + 3.5, top: middle.y - reach, bottom: middle.y + reach }
}

const encloses = (a, b) =>
  a.left <= b.left && b.right <= a.right && a.top <= b.top && b.bottom <= a.bottom

await withPage(async ({
  run, play, texts, read, find, calendar, beforeLoading, press, openPaused, savePicture, click,
  clickFloor,
}) => {
  // Each of these names can be read once, and no other station's can.
  async function expectNames(when, expected, picture = canvas) {
    console.log(when)
    const names = (await read(picture)).filter(it => knownNames.includes(it.words))
    assert.deepEqual(names.map(it => it.words).sort(), expected.toSorted())
    return names
  }

  await openPaused()
  await expectNames("before the first call", [])

  await press("Next call")
  await play(3)
  await expectNames("after the first call", ["Hello, It's Me"])
  assert(await find("Hello, it's me. Martin. How many people call you Mum?"))

  await press("Next call")
  await play(3)
  const firstTwo = ["Hello, It's Me", "Did You Eat"]
  await expectNames("after the second", firstTwo)

  await clickFloor(51, 7)
  await play(3)
  await expectNames("once a visitor has built on the cord", [...firstTwo, "What Lunchtime's For"])

  await press("Play")
  await play(12)
  assert((await texts(".today span")).includes("Night service"))
  await expectNames("at night", [...firstTwo, "What Lunchtime's For"])

  await beforeLoading(`localStorage.setItem("office", ${JSON.stringify(busyOffice)})`)
  await openPaused()

  // His bubble would hide some names, and there's none while a call is recalled.
  await press("Previous station")
  await play(1)
  const listed = await texts("li .name")
  assert.equal(listed.length, 49)
  await expectNames("in a busy office that was saved", listed)

  for (let day = 31; day < 39; day++) await press("Next call")
  await press("Read down the line")
  await play(3)
  const names = await expectNames("on its last day", busyNames)

  console.log("each name's letters stay in its room")
  const spilling = names.filter(it => !encloses(roomFor(it.words), it.edges)).map(it => it.words)
  assert.equal(spilling.length, 0, `${spilling.length} spill out: ${spilling}`)

  console.log("a name isn't written over the one below it")
  const edgesOf = words => names.find(it => it.words === words).edges
  assert(edgesOf("Keep Your Money").bottom <= edgesOf("What Sort of Tests").top)

  console.log("each name is at its own station")
  for (const name of names) {
    await click(name)
    assert.deepEqual(await texts(".call h2"), [name.words])
  }

  await savePicture()
  await expectNames("in the saved picture", busyNames, "savedPicture")

  console.log("the wall calendar has the date of a call that's been moved off Christmas Day")
  await beforeLoading(`localStorage.setItem("office", ${JSON.stringify(christmasOffice)})`)
  await openPaused()
  await run(`document.querySelector("#stop-37-51 button").click()`)
  await play(1)
  assert.deepEqual(await texts(".call h2"), ["Cheese and Pickle"])
  assert.equal(await calendar(), "DEC 1996 27 Friday")
})
