#!/usr/bin/env node
// Presses in two real windows at once. Stet's own tabs take one step at a time, so they never race.
import assert from "node:assert/strict"
import { setTimeout as sleep } from "node:timers/promises"
import { withPages } from "./support/page.mjs"

const thirtyFirstOfJuly = "Thursday 31 July 1997"

await withPages(async newPage => {
  const windows = [await newPage({ density: 1 }), await newPage({ density: 1 })]
  const [first, second] = windows

  await first.openPaused()
  for (let calls = 0; calls < 21; calls++) await first.press("Next call")
  const startKnitting = await first.saved()

  async function openBoth(when) {
    console.log(when)
    await first.run(`localStorage.setItem("office", ${JSON.stringify(startKnitting)})`)
    for (const page of windows) await page.openPaused()
  }

  // The second window is kept busy while the first acts, so it acts before it can have heard.
  async function together(inFirst, inSecond) {
    const busy = `for (const end = Date.now() + 330; Date.now() < end; );`
    await Promise.all([second.run(busy + inSecond), sleep(30).then(inFirst)])
  }

  const nextCall = `document.querySelector("[aria-label='Next call']").click()`

  async function expectBoth(date, cubicles, { hasJam = false } = {}) {
    await sleep(500)
    for (const page of windows) {
      assert.deepEqual(await page.texts(".today strong"), [date])
      assert.equal(await page.count(), cubicles)
      assert.equal((await page.texts("li .name")).includes("Years of Jam"), hasJam)
    }
  }

  await openBoth("a station and Next call")
  await together(() => first.clickFloor(50, 22), nextCall)
  await expectBoth(thirtyFirstOfJuly, 49, { hasJam: true })
  assert.deepEqual(await first.texts(".toast span"), ["New station: Years of Jam, opens October 1998"])
  for (const page of windows) await page.openPaused()
  await expectBoth(thirtyFirstOfJuly, 49, { hasJam: true })

  await openBoth("a station and a morning that comes by playing")
  await second.press("Play")
  await second.play(13.75)
  await together(() => first.clickFloor(50, 22), "play(0.5)")
  await expectBoth(thirtyFirstOfJuly, 49, { hasJam: true })

  await openBoth("Take it back and Next call")
  await first.clickFloor(66, 17)
  await second.until(`document.querySelector("canvas[aria-label*='47 cubicles']")`)
  for (const page of windows) {
    await page.run(`
      window.dates = []
      const today = document.querySelector(".today strong")
      new MutationObserver(() => dates.push(today.textContent))
        .observe(today, { subtree: true, childList: true, characterData: true })`)
  }
  await together(() => first.press("Take it back"), nextCall)
  await expectBoth(thirtyFirstOfJuly, 48)
  for (const page of windows) {
    assert(!(await page.saved()).includes(`"center":{"x":66,"y":17}`))
    assert.deepEqual(await page.run("dates"), [thirtyFirstOfJuly])
  }

  await openBoth("Clear the floor and Next call")
  await first.press("Start again")
  await together(() => first.press("Clear the floor"), nextCall)
  await expectBoth("Monday 3 October 1994", 1)

  await first.send("Page.close")
  for (let calls = 0; calls < 2; calls++) await second.press("Next call")
  assert((await second.texts("li .name")).includes("Did You Eat"))
})
