#!/usr/bin/env node
// Plays by each button's default action in Chromium, which is how a screen reader presses it.
import assert from "node:assert/strict"
import { after, test } from "node:test"
import { startChromium } from "./support/chromium.mjs"

const chromium = await startChromium(), tab = await chromium.openTab()
after(() => chromium.stop())
await tab.setMedia({ "prefers-reduced-motion": "reduce" })

const inTurn = press => async names => { for (const name of names) await press(name) }

const ways = {
  "a screen reader": names => tab.pressAsScreenReader(...names),
  "a mouse": inTurn(async name => tab.click(await tab.middleOf(name))),
  "a finger": inTurn(async name => tab.tap(await tab.middleOf(name))),
  "Enter": inTurn(name => tab.enter(name)),
}

for (const [way, press] of Object.entries(ways)) {
  test(`each press by ${way} counts once, to pipe, swap and nibble`, async () => {
    await tab.newGame()
    for (const [buttons, shown] of [
      [["Gumdrop C", "Gumdrop F"], "CF | 1 free motion | 49 cm of icing left"],
      [["Gumdrop A", "Gumdrop D"], "CF AD | 0 free motions | 8 cm of icing left"],
      [["Gumdrop B", "Gumdrop C"], "CF BC | 0 free motions | 8 cm of icing left"],
      [["Nibble brace CF", "Nibble brace BC"], " | 2 free motions | 80 cm of icing left"],
    ]) {
      await press(buttons)
      assert.equal(await tab.icing(), shown)
      assert.deepEqual(await tab.texts(".nozzle"), [])
    }
  })
}

// Repeats from run to run.
function dice(seed) {
  return sides => (seed = seed * 48271 % 2147483647) % sides
}

const shown = () => tab.run(() => [
  ...[...document.querySelectorAll("h2, #advice, #motions, #bag, #total")].map(it => it.textContent),
  ...[...document.querySelectorAll("#board [role=button]")].map(it =>
    `${it.ariaLabel} ${it.ariaPressed} ${it.querySelector(".ring, .brace").classList}`),
])

// Mostly a gumdrop, since it takes two to pipe, and often whatever has the last button's place.
async function drawButton(roll) {
  const groups = ["[aria-label^=Gumdrop]", "[aria-label^=Nibble]", ".recipe button", "button", "button:focus, g:focus"]
  const names = await tab.run(
    selector => [...(document.querySelector("dialog") ?? document).querySelectorAll(selector)]
      .filter(button => !button.disabled).map(button => button.ariaLabel ?? button.textContent),
    groups[Math.max(0, roll(9) - 4)],
  )

  return names.length > 0 ? names[roll(names.length)] : drawButton(roll)
}

for (const [seed, house, braces] of [[1, "The Sliding Roof", "AD CF"], [2, "Reindeer Barn", "AG BF BG CG"], [3, "Peppermint Row", "MN CH OP"]]) {
  test(`in a random game from ${house}, a screen reader's press on any button does just what Enter does`, async () => {
    async function setUp() {
      await tab.newGame()
      await tab.enter(house)
      await tab.pipe(braces)
    }

    const roll = dice(seed), game = []
    await setUp()
    while (game.length < 40) {
      const button = await drawButton(roll)
      await tab.enter(button)
      game.push([button, await shown()])
    }

    await setUp()
    for (const [step, [button, afterEnter]] of game.entries()) {
      await tab.pressAsScreenReader(button)
      assert.deepEqual(await shown(), afterEnter, `press ${step + 1}, on ${button}`)
    }
  })
}

test("like a key, a screen reader's press counts however soon it follows another, or a click", async () => {
  await tab.newGame()
  await tab.pressAsScreenReader("Let go", "Let go")
  assert.deepEqual(await tab.texts(".main"), ["Let go"])
  await tab.pressAsScreenReader("Gumdrop C", "Gumdrop C", "Gumdrop A", "Gumdrop D")
  assert.equal(await tab.icing(), "AD | 1 free motion | 39 cm of icing left")
  await tab.click(await tab.middleOf("Let go"))
  await tab.pressAsScreenReader("Keep piping")
  assert.deepEqual(await tab.texts(".main"), ["Let go"])
})
