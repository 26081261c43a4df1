#!/usr/bin/env node
// Tries every pair of changes in two windows, where the second hears late of what the first saved.
// The office has to end as if they had been made one after the other.
import assert from "node:assert/strict"
import { setTimeout as sleep } from "node:timers/promises"
import { isDeepStrictEqual } from "node:util"
import { withPages } from "./support/page.mjs"

// This runs in the window. It keeps its copy of the storage as it is until `hear` is called.
function stopHearing() {
  const { getItem, setItem } = Storage.prototype
  const known = { ...localStorage }
  const missed = []
  const miss = event => {
    event.stopImmediatePropagation()
    missed.push(event)
  }

  Storage.prototype.getItem = key => known[key] ?? null
  Storage.prototype.setItem = function (key, text) {
    setItem.call(this, key, (known[key] = text))
  }
  addEventListener("storage", miss, true)

  window.hear = () => {
    Object.assign(Storage.prototype, { getItem, setItem })
    removeEventListener("storage", miss, true)
    for (const event of missed) dispatchEvent(new StorageEvent("storage", event))
  }
}

// What a visitor does for each change, and what that should do to a plain model of the office.
const changes = {
  "a click": {
    make: ({ page, next }) => page.clickFloor(...next),
    model: (office, { next }) => ({ ...office, built: [...office.built, `${next}`] }),
  },
  "Take it back": {
    make: ({ page }) => page.press("Take it back"),
    model: (office, { own }) => ({ ...office, built: office.built.filter(it => it !== `${own}`) }),
  },
  "Next call": {
    make: ({ page }) => page.press("Next call"),
    model: office => ({ ...office, day: office.day + Number(office.hasRung), hasRung: true }),
  },
  "Start again": {
    make: ({ page }) => page.press("Start again").then(() => page.press("Clear the floor")),
    model: () => ({ day: 0, hasRung: false, built: [] }),
  },
  // A clock only moves the day on from where it had got to.
  "playing": {
    make: ({ page }) => page.play(0.25),
    model: (office, _, start) =>
      office.day !== start.day || office.hasRung !== start.hasRung
        ? office
        : { ...office, day: office.day + Number(office.hasRung), hasRung: !office.hasRung },
  },
}

await withPages(async newPage => {
  const screen = { width: 1100, height: 500, density: 1 }
  const first = { page: await newPage(screen), own: [54, 7], next: [58, 7] }
  const second = { page: await newPage(screen), own: [62, 7], next: [66, 7] }
  const pages = [first.page, second.page]

  const view = async page =>
    `${await page.saved()} ${await page.count()} ${await page.texts(".today strong, li .name")}`

  async function expectAgreement() {
    for (let tries = 0; await view(first.page) !== await view(second.page); tries++) {
      assert(tries < 1000, "the windows never came to show the same office")
      await sleep(10)
    }
  }

  async function office() {
    const { day, has_rung, cubicles } = JSON.parse(await second.page.saved())
    const built = cubicles.filter(it => it.receipt).map(it => `${it.center.x},${it.center.y}`)
    return { day, hasRung: has_rung, built }
  }

  // Each window has a cubicle to take back, and is a frame from the morning or from the call.
  async function prepare(hasRung) {
    await changes["Start again"].make(first)
    await expectAgreement()
    await first.page.press("Next call")
    await expectAgreement()
    for (const { page, own } of [first, second]) {
      await page.clickFloor(...own)
      await expectAgreement()
    }

    await Promise.all(pages.map(page => page.play(1.5)))
    if (!hasRung) {
      await first.page.play(0.25)
      await expectAgreement()
      await Promise.all(pages.map(page => page.play(0.25)))
    }

    const start = { day: hasRung ? 0 : 1, hasRung, built: [`${first.own}`, `${second.own}`] }
    assert.deepEqual(await office(), start)
    return start
  }

  for (const page of pages) {
    await page.openPaused()
    for (const label of ["Express", "Play"]) await page.press(label)
  }

  const wrong = []
  for (const hasRung of [true, false]) {
    for (const [earlier, a] of Object.entries(changes)) {
      for (const [later, b] of Object.entries(changes)) {
        const start = await prepare(hasRung)
        await second.page.run(`(${stopHearing})()`)
        await a.make(first)
        const heard = second.page.run(`new Promise(done => setTimeout(() => done(hear()), 100))`)
        await Promise.all([b.make(second), heard])
        await expectAgreement()

        const expected = b.model(a.model(start, first, start), second, start)
        const actual = await office()
        if (!isDeepStrictEqual(actual, expected)) {
          wrong.push(`${earlier}, then ${later}: ${JSON.stringify({ start, expected, actual })}`)
        }
      }
    }
  }

  assert(wrong.length === 0, `${wrong.length} pairs went wrong:\n${wrong.join("\n")}`)
})
