#!/usr/bin/env node
// Checks the colors that the page really shows.
import assert from "node:assert/strict"
import { test } from "node:test"
import { contrast, distance, takePictures } from "./support/pictures.mjs"

const pictures = takePictures({
  bare: `test_tabs.wait(1s)`,
  bareFocused: `tab.press_in("Gumdrop E", "escape")`,
  roofBraced: `pipe(tab, "CF")`,
  firm: `pipe(tab, "AD")`,
  firmUnfocused: `tab.focus("Hint")`,
  firmAD: `tab.press_in("Nibble brace AD", "escape")`,
  aimedAtC: `pipe(tab, "B"); point(tab, 227.0, 342.0)`,
  mill: `tab.click("Sugar Mill")`,
  fir: `tab.click("The Tall Fir")`,
  keep: `tab.click("Marzipan Keep")`,
  keepA: `tab.press_in("Gumdrop A", "escape")`,
  keepJ: `tab.press_in("Gumdrop J", "escape")`,
  keepM: `tab.press_in("Gumdrop M", "escape")`,
  keepT: `tab.press_in("Gumdrop T", "escape")`,
})

test("a full bag's gauge stands out from the card", () => {
  const ratio = contrast(pictures.bare.onGauge(0.5), pictures.bare.onGauge(1.04))
  assert(ratio >= 3, `its contrast is ${ratio}`)
})

test("bracing a roof plainly changes its color", () => {
  const change = distance(pictures.bare.onBoard(480, 270), pictures.roofBraced.onBoard(480, 270))
  assert(change > 100, `it changes by ${change}`)
})

test("the focus on a gumdrop has no corners", () => {
  for (let reach = 23; reach < 40; reach++) {
    const spot = [309 - reach, 165 - reach]
    assert.deepEqual(pictures.bareFocused.onBoard(...spot), pictures.bare.onBoard(...spot))
  }
})

test("at any level, the part of the gauge that stands out is the part that's left", () => {
  for (const [name, left] of [["bare", 80], ["roofBraced", 49], ["firm", 8]]) {
    const { onGauge } = pictures[name]
    for (let share = 0.05; share < 1; share += 0.1) {
      const standsOut = contrast(onGauge(share), onGauge(1.04)) >= 3
      assert.equal(standsOut, share < left / 80, `${name}, at ${share}`)
    }
  }
})

test("a rigid wall, roof or fir is nearer to its sticks' tint than to a floppy one", () => {
  const wall = pictures.bare.onBoard(400, 400), roof = pictures.bare.onBoard(480, 270)
  const fir = pictures.fir.onBoard(330, 270)
  for (const [name, floppy, panel, stick] of [
    ["firm", wall, [330, 390], [231, 450]],
    ["firm", roof, [480, 270], [231, 450]],
    ["roofBraced", roof, [480, 270], [400, 172]],
    ["mill", wall, [395, 320], [400, 421]],
    ["mill", roof, [405, 110], [408, 55]],
    ["mill", roof, [550, 285], [609, 298]],
    ["mill", roof, [240, 285], [198, 297]],
    ["fir", fir, [399, 150], [400, 194]],
  ]) {
    const color = pictures[name].onBoard(...panel), tint = pictures[name].onBoard(...stick)
    const change = distance(color, floppy)
    assert(change > 100 && change > distance(color, tint), `${name}, at ${panel}: ${change}`)
  }
})

test("the focus hugs a gumdrop and is plain all round it, over snow, sky or sticks", () => {
  for (const [name, x, y] of [["keepA", 82, 559], ["keepJ", 249, 275], ["keepM", 62, 138], ["keepT", 640, 50]]) {
    const plainByQuarter = [0, 0, 0, 0]
    for (let across = -45; across <= 45; across++) {
      for (let down = -45; down <= 45; down++) {
        const [before, after] = [pictures.keep, pictures[name]].map(it => it.onBoard(x + across, y + down))
        if (distance(before, after) > 10) assert(Math.hypot(across, down) < 34, `${name} strays`)
        if (contrast(before, after) >= 3) plainByQuarter[2 * (down > 0) + (across > 0)]++
      }
    }

    // A square of 3 pixels' width would have up to 660.
    const plain = plainByQuarter.reduce((sum, count) => sum + count)
    assert(plain > 450 && Math.min(...plainByQuarter) > 75, `${name} has ${plainByQuarter}`)
  }
})

test("the focus on a brace is plain all along both its sides, and nowhere else", () => {
  const [x, y, run, rise] = [229, 556, 574 - 229, 328 - 556], length = Math.hypot(run, rise)
  const colorsAt = (along, across) => [pictures.firmUnfocused, pictures.firmAD].map(it =>
    it.onBoard(x + (along * run - across * rise) / length, y + (along * rise + across * run) / length))

  for (let along = -30; along < length + 30; along += 2) {
    const plainSides = new Set()
    for (let across = -60; across <= 60; across++) {
      const [before, after] = colorsAt(along, across)
      if (distance(before, after) > 10) assert(Math.abs(across) < 24, `it strays at ${[along, across]}`)
      if (contrast(before, after) >= 3) plainSides.add(Math.sign(across))
    }

    // A window is drawn over it near A.
    if (along > 130 && along < length - 130) assert(plainSides.has(-1) && plainSides.has(1), `at ${along}`)
  }
})

test("the icing that a swap would take is plainly marked, and the icing that would stay isn't", () => {
  const changeAlong = (x, y, endX, endY) => Array.from({ length: 40 }, (_, step) => {
    const share = 0.65 + step / 200, spot = [x + share * (endX - x), y + share * (endY - y)]
    return distance(pictures.firmUnfocused.onBoard(...spot), pictures.aimedAtC.onBoard(...spot))
  })

  assert(Math.min(...changeAlong(229, 556, 574, 328)) > 100, "AD isn't marked")
  assert(Math.max(...changeAlong(227, 342, 487, 173)) < 10, "CF is marked")
})
