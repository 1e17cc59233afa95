#!/usr/bin/env node
// Races two real tabs, which a page test can only mimic, in a game with every fresh house saved.
import assert from "node:assert/strict"
import { after, test } from "node:test"
import { startChromium } from "./support/chromium.mjs"

const chromium = await startChromium(), tabs = [await chromium.openTab()]
after(() => chromium.stop())

const games = [
  { house: "The Sliding Roof", brace: "CF", icing: "CF | 1 free motion | 49 cm of icing left" },
  { house: "Baker's Cottage", brace: "CH", icing: "CH | 1 free motion | 40 cm of icing left" },
]

const inBoth = step => Promise.all(tabs.map((tab, at) => step(tab, games[at])))

test("braces that are finished in two houses at the same instant both stay", async () => {
  const attempts = {}
  for (const size of ["Cottage", "Manor", "Palace"]) {
    for (let number = 1; number <= 366; number++) {
      attempts[`${size} No. ${number}`] = { braces: [[0, 3], [2, 5]], best_stars: 3 }
    }
  }

  await tabs[0].newGame({ attempts })
  assert.deepEqual(await tabs[0].texts("#fresh-total"), ["3,294 fresh stars"])
  tabs.push(await chromium.openTab())
  for (let round = 0; round < 5; round++) {
    await inBoth(async (tab, { house, brace }) => {
      await tab.enter(house)
      await tab.key("s")
      await tab.pipe(brace[0])
      await tab.withButton(`Gumdrop ${brace[1]}`, gumdrop => gumdrop.focus())
    })

    await inBoth(tab => tab.run(instant => {
      while (Date.now() < instant);
      document.activeElement.dispatchEvent(new KeyboardEvent("keydown", { key: "Enter", bubbles: true }))
      return new Promise(done => setTimeout(done, 300))
    }, Date.now() + 200))

    await inBoth(async (tab, { house, icing }) => {
      assert.equal(await tab.icing(), icing)
      assert.deepEqual(await tab.texts("#advice"), ["1 motion left to stop. Tap a brace to nibble it off."])
      await tab.load()
      await tab.enter(house)
      assert.equal(await tab.icing(), icing)
    })
  }
})
