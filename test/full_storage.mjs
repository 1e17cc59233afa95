#!/usr/bin/env node
// Fills Chromium's storage to the last byte. It then refuses a longer save, but takes one that fits,
// which a page test can't mimic.
import assert from "node:assert/strict"
import { after, test } from "node:test"
import { startChromium } from "./support/chromium.mjs"

const chromium = await startChromium(), tab = await chromium.openTab()
after(() => chromium.stop())

const fillStorage = () => tab.run(() => {
  for (let size = 1 << 23; size > 0; size >>= 1) {
    try { localStorage.filler = (localStorage.filler ?? "") + "x".repeat(size) } catch {}
  }
})

test("a save that was refused never takes the place of a later one that fitted", async () => {
  await tab.newGame()
  await tab.pipe("AD")
  await fillStorage()
  await tab.pipe("CF")
  assert.match((await tab.texts(".toasts"))[0], /couldn't be saved/)
  await tab.enter("Nibble brace AD")
  await tab.run(() => localStorage.removeItem("filler"))
  await tab.pipe("BC")
  await tab.load()
  assert.equal(await tab.icing(), "CF BC | 0 free motions | 8 cm of icing left")
})
