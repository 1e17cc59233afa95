#!/usr/bin/env node
// Checks the colors that the page really shows.
import assert from "node:assert/strict"
import { test } from "node:test"
import { contrast, distance, takePictures } from "./support/pictures.mjs"

const pictures = takePictures({
  bare: `wait(1s)`,
  bareFocused: `tab.press_in("Gumdrop E", "escape")`,
  roofBraced: `pipe(tab, "CF")`,
})

test("a full bag's gauge stands out from the card", () => {
  const ratio = contrast(pictures.bare.onGauge(0.5), pictures.bare.onGauge(1.04))
  assert(ratio >= 3, `its contrast is ${ratio}`)
})

test("bracing a roof plainly changes its color", () => {
  const change = distance(pictures.bare.onBoard(480, 270), pictures.roofBraced.onBoard(480, 270))
  assert(change > 100, `it changes by ${change}`)
})

test("the focus on a gumdrop has no corners", () => {
  for (let reach = 23; reach < 40; reach++) {
    const spot = [309 - reach, 165 - reach]
    assert.deepEqual(pictures.bareFocused.onBoard(...spot), pictures.bare.onBoard(...spot))
  }
})
