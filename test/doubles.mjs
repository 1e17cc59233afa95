#!/usr/bin/env node
// Holds every button to README.md's rule for a double click. What the second half lands on depends
// on the window, so a trap is laid over the whole page to catch it.
import assert from "node:assert/strict"
import { after, test } from "node:test"
import { setTimeout as sleep } from "node:timers/promises"
import { startChromium } from "./support/chromium.mjs"

const chromium = await startChromium(), tab = await chromium.openTab()
after(() => chromium.stop())
await tab.setMedia({ "prefers-reduced-motion": "reduce" })

async function typeNumber() {
  await tab.run(() => document.querySelector("#oven-number").focus())
  await tab.command("Input.insertText", { text: "8" })
}

// Each begins with The Sliding Roof standing, and with icing in a fresh house for the oven to list.
const scenes = {
  "the page": () => tab.key("g"),
  "the help": () => tab.enter("How to play"),
  "the oven": () => tab.enter("Fresh from the oven"),
  "the oven with a number in it": () => tab.enter("Fresh from the oven").then(typeNumber),
}

async function setUp(scene) {
  const attempts = { "The Sliding Roof": { braces: [[0, 3], [2, 5]] }, "Cottage No. 1": { best_stars: 1 } }
  await tab.newGame({ attempts })
  await scenes[scene]()
  await tab.settle()
}

// The village's houses are all made alike, so the one that's open and its neighbor stand for them.
const buttons = () => tab.run(() =>
  [...(document.querySelector("dialog") ?? document).querySelectorAll("button:enabled, [role=button]")]
    .filter(button => !button.matches("nav > :nth-child(n + 3)"))
    .map(button => button.ariaLabel ?? button.textContent))

const houseAndDialog = () => tab.texts("h2")

// A checkbox shows what the browser does by itself, as well as what the page's handlers would hear.
async function reachesTrap(press) {
  await tab.run(() => {
    window.trap = Object.assign(document.createElement("input"), { type: "checkbox" })
    trap.dataset.allowDoublePress = ""
    trap.style = "position: fixed; inset: 0; z-index: 9; width: 100vw; height: 100vh; max-width: none"
    for (const type of ["pointerdown", "click", "focus", "change"]) trap.addEventListener(type, () => trap.isSprung = true)
    ;(document.querySelector("dialog") ?? document.body).append(trap)
  })

  await press()
  return tab.run(() => !!trap.isSprung)
}

const now = () => Date.now() / 1000

for (const way of ["click", "tap"]) {
  for (const scene in scenes) {
    test(`in ${scene}, a double ${way} counts once just where the rule says`, async () => {
      await setUp(scene)
      const wrong = []
      for (const button of [...await buttons(), ...scene === "the page" ? [] : ["outside"]]) {
        await setUp(scene)
        const spot = button === "outside" ? { x: 150, y: 400 } : await tab.middleOf(button)
        const before = await houseAndDialog(), start = now()
        await tab[way](spot, start)
        await tab.settle()
        const countsOnce = `${await houseAndDialog()}` !== `${before}`
          || /^(Nibble|Let go|Keep piping|The Sliding Roof)/.test(button)
        const second = () => tab[way]({ x: spot.x - 3, y: spot.y + 3 }, start + 0.15)
        if (await reachesTrap(second) === countsOnce) wrong.push(button)
      }

      assert.deepEqual(wrong, [])
    })
  }

  test(`a second ${way} is dropped within half a second and 24 pixels, however late the page hears it`, async () => {
    for (const [gap, slip, isDropped] of [[0.45, 23, true], [0.15, 26, false], [undefined, 0, false]]) {
      await setUp("the page")
      const spot = await tab.middleOf("Baker's Cottage"), start = now()
      await tab[way](spot, start)
      await sleep(600)
      const second = () => tab[way]({ x: spot.x + slip, y: spot.y }, gap && start + gap)
      assert.equal(await reachesTrap(second), !isDropped, `${gap ?? "over 0.6"} s and ${slip} pixels`)
    }
  })
}

test("a key that closes a dialog isn't the first half of a double click", async () => {
  await setUp("the oven")
  const spot = await tab.middleOf("Today"), start = now()
  await tab.click(spot, start)
  await tab.key("Escape")
  assert.deepEqual(await houseAndDialog(), ["The Sliding Roof"])
  assert(await reachesTrap(() => tab.click(spot, start + 0.15)))
})
