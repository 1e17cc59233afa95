#!/usr/bin/env node
// Plays by each button's default action in Chromium, which is how a screen reader presses it.
import assert from "node:assert/strict"
import { after, test } from "node:test"
import { startChromium } from "./support/chromium.mjs"

const chromium = await startChromium(), tab = await chromium.openTab()
after(() => chromium.stop())
await tab.setMedia({ "prefers-reduced-motion": "reduce" })

const inTurn = press => async names => { for (const name of names) await press(name) }

const ways = {
  "a screen reader": names => tab.pressAsScreenReader(...names),
  "a mouse": inTurn(async name => tab.click(await tab.middleOf(name))),
  "a finger": inTurn(async name => tab.tap(await tab.middleOf(name))),
  "Enter": inTurn(name => tab.enter(name)),
}

for (const [way, press] of Object.entries(ways)) {
  test(`each press by ${way} counts once, to pipe, swap and nibble`, async () => {
    await tab.newGame()
    for (const [buttons, shown] of [
      [["Gumdrop C", "Gumdrop F"], "CF | 1 free motion | 49 cm of icing left"],
      [["Gumdrop A", "Gumdrop D"], "CF AD | 0 free motions | 8 cm of icing left"],
      [["Gumdrop B", "Gumdrop C"], "CF BC | 0 free motions | 8 cm of icing left"],
      [["Nibble brace CF", "Nibble brace BC"], " | 2 free motions | 80 cm of icing left"],
    ]) {
      await press(buttons)
      assert.equal(await tab.icing(), shown)
      assert.deepEqual(await tab.texts(".nozzle"), [])
    }
  })
}
