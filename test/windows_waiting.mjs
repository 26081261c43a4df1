#!/usr/bin/env node
// What becomes of a change that has to wait for its turn, and of a window that leaves meanwhile.
import assert from "node:assert/strict"
import { setTimeout as sleep } from "node:timers/promises"
import { withPages } from "./support/page.mjs"

const refusal = "The office was busy, so that wasn't done. Try again."
const click = label => `document.querySelector("[aria-label='${label}']").click();`

// Has a window take the next turn and not finish it, until `letGo` is called.
const stall = page => page.run(`new Promise(given => navigator.locks.request(
  "turn after " + localStorage.getItem("turn"), {},
  () => new Promise(done => given(void (window.letGo = done)))))`)

await withPages(async newPage => {
  async function open() {
    const page = await newPage({ density: 1 })
    await page.openPaused()
    return page
  }

  const page = await open()
  const calls = async () => (await page.texts("li:not(.added) .name")).length

  async function dismissMessages() {
    await page.run(`document.querySelectorAll(".toast button").forEach(it => it.click())`)
    await page.until(`!document.querySelector(".toast")`)
  }

  console.log("presses that come faster than turns all count, in order")
  await page.press("Next call")
  await page.clickFloor(56, 7)
  await page.run(click("Next call").repeat(2) + click("Add a cubicle") + click("Take it back"))
  await page.until(`document.querySelectorAll("li:not(.added)").length === 3`)
  await page.run("settle()")
  assert((await page.saved()).includes(`"center":{"x":56,"y":7}`))

  console.log("while another window stalls, each press is refused, and the clock waits")
  let other = await open()
  await stall(other)
  const before = await page.saved()
  await page.press("Start again")
  for (const label of ["Clear the floor", "Next call", "Take it back", "Add a cubicle"]) {
    await dismissMessages()
    await page.press(label)
    assert.deepEqual(await page.texts(".toast span"), [refusal])
  }
  for (const label of ["Express", "Play"]) await page.press(label)
  await page.play(2)
  assert.equal(await page.saved(), before)

  console.log("closing that window frees this one")
  await other.send("Page.close")
  await page.play(1)
  assert.equal(await calls(), 4)
  await page.press("Take it back")
  assert(!(await page.saved()).includes(`"center":{"x":56,"y":7}`))

  // Add a cubicle chose its place at random, so a station there could open with any later call, and
  // add a message of its own.
  for (const label of ["Start again", "Clear the floor"]) await page.press(label)
  for (let made = 0; made < 4; made++) await page.press("Next call")

  console.log("a window that's put to sleep as it waits gives up its turn, and says so")
  other = await open()
  await stall(page)
  await other.run(click("Next call") + "new Promise(done => setTimeout(done, 100))")
  await other.send("Page.setWebLifecycleState", { state: "frozen" })
  await page.run("letGo()")
  await page.press("Next call")
  assert.equal(await calls(), 5)
  await other.send("Page.setWebLifecycleState", { state: "active" })
  assert.deepEqual(await other.texts(".toast span"), [refusal])

  console.log("one that falls asleep with its lock on the way costs this one a press")
  other = await open()
  await other.run(`new Promise(given => {
    const { request } = LockManager.prototype
    const wake = new Promise(done => (window.deliver = done))
    LockManager.prototype.request = function (name, options, use) {
      return request.call(this, name, options, lock => (given(), wake.then(() => use(lock))))
    }
    ${click("Next call")}
  })`)
  await other.send("Page.setWebLifecycleState", { state: "frozen" })
  await dismissMessages()
  for (const expected of [5, 6]) {
    await page.press("Next call")
    assert.equal(await calls(), expected)
    if (expected === 5) assert.deepEqual(await page.texts(".toast span"), [refusal])
  }

  const afterSix = await page.saved()
  await other.send("Page.setWebLifecycleState", { state: "active" })
  await other.run("deliver(), settle()")
  assert.deepEqual(await other.texts(".toast span"), [refusal])
  assert.equal(await other.saved(), afterSix)

  console.log("and one that's only hidden then lets the lock go")
  other = await open()
  await other.run(click("Next call") + `
    Object.defineProperties(document, { visibilityState: { value: "hidden" }, hidden: { value: true } })
    document.dispatchEvent(new Event("visibilitychange", { bubbles: true }))
    settle()`)
  assert.deepEqual(await other.texts(".toast span"), [refusal])
  await page.press("Next call")
  assert.equal(await calls(), 7)

  console.log("one that's put to sleep or closed just after its turn keeps its change")
  for (const leave of [["Page.setWebLifecycleState", { state: "frozen" }], ["Page.close"]]) {
    const was = await calls()
    other = await open()
    const busy = `for (const end = Date.now() + 500; Date.now() < end; );`
    await Promise.all([
      page.run(busy + click("Next call") + "settle()"),
      sleep(30).then(() => other.press("Next call")).then(() => other.send(...leave)),
    ])
    assert.equal(await calls(), was + 2)
  }

  console.log("a station that's recalled while Start again waits goes with the rest")
  await stall(page)
  await page.press("Start again")
  await page.run(`document.querySelector("dialog button:last-of-type").click()`)
  await page.run(`document.querySelector("li button").click(), letGo(), settle()`)
  assert.deepEqual(await page.texts(".call h2"), ["Nearly lunchtime"])

  console.log("it plays where the browser has no locks, or refuses them")
  for (const script of [
    "delete Navigator.prototype.locks",
    `LockManager.prototype.request = () => Promise.reject(new DOMException("", "SecurityError"))`,
  ]) {
    other = await newPage({ density: 1 })
    await other.beforeLoading(script)
    await other.openPaused()
    const was = (await other.texts("li .name")).length
    for (let presses = 0; presses < 2; presses++) await other.press("Next call")
    assert.equal((await other.texts("li .name")).length, was + 2)
  }
})
