#!/usr/bin/env node
// Reads what the built page's canvas says of the colleagues: the key to their lines, and a bubble.
import assert from "node:assert/strict"
import { withPage } from "./support/page.mjs"

await withPage(async ({ play, texts, read, find, press, openPaused }) => {
  // The key's title, and the four phrases that are written after it.
  async function key() {
    const words = (await read()).map(it => it.words)
    const title = words.indexOf("Key to lines")
    return title < 0 ? [] : words.slice(title, title + 5)
  }

  const keyWith = anita =>
    ["Key to lines", "Martin, on the phone", "Dot, Switchboard", anita, "Gordon, Post"]

  async function nextCall() {
    await press("Next call")
    await play(3)
  }

  await openPaused()
  for (let calls = 0; calls < 6; calls++) await press("Next call")
  await nextCall()
  assert.deepEqual(await key(), [])

  await nextCall()
  assert.deepEqual(await key(), keyWith("Anita, Accounts"))

  // The morning is fourteen seconds after the call.
  await press("Play")
  await play(16)
  await press("Pause")
  assert.deepEqual(await texts(".today strong"), ["Friday 3 November 1995"])
  assert(await find("Anita: It's fog. I was just passing."), "Anita's bubble can't be read")
  assert.deepEqual(await texts(".call h2"), ["It Came in the Post"])

  await nextCall()
  assert.deepEqual(await key(), keyWith("Anita, via the window"))
})
