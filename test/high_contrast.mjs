#!/usr/bin/env node
// Reads the page's pixels with the browser's forced colors on.
import assert from "node:assert/strict"
import { after, test } from "node:test"
import { startChromium } from "./support/chromium.mjs"
import { contrast, distance } from "./support/pictures.mjs"

const chromium = await startChromium(), tab = await chromium.openTab()
after(() => chromium.stop())

const setColors = (forced, scheme) =>
  tab.setMedia({ "forced-colors": forced, "prefers-color-scheme": scheme, "prefers-reduced-motion": "reduce" })

const shares = Array.from({ length: 20 }, (_, at) => (at + 0.5) / 20)

// An earned star is solid, and an unearned one is an outline. Its box's corner has what's behind it.
function starShown(look) {
  const isInked = (across, down) => contrast(look(across, down), look(0.05, 0.05)) >= 3
  const inked = shares.flatMap(across => shares.filter(down => isInked(across, down))).length
  if (inked < 40) return "missing"
  return isInked(0.5, 0.55) ? "earned" : "unearned"
}

const starsIn = async selector => (await tab.looksOf(`${selector} .star`)).map(starShown)

for (const scheme of ["light", "dark"]) {
  test(`in ${scheme} high contrast, the stars, the gauges and the key can be read`, async () => {
    await setColors("active", scheme)
    await tab.newGame()
    await tab.pipe("CF AD")
    await tab.key("g")
    await tab.enter("Baker's Cottage")
    await tab.pipe("CH")
    assert.deepEqual(await starsIn("[aria-label='The Sliding Roof']"), Array(3).fill("earned"))
    assert.deepEqual(await starsIn("[aria-label='Candle Chapel']"), Array(3).fill("unearned"))
    assert.deepEqual(await starsIn(".goals"), Array(3).fill("unearned"))

    const [bag] = await tab.looksOf(".bag")
    for (const share of shares) assert.equal(contrast(bag(share, 0.5), bag(1.04, 0.5)) >= 3, share < 0.5, `at ${share}`)
    const [free, stopped] = await tab.looksOf(".pips span")
    assert(contrast(free(0.5, 0.5), stopped(0.5, 0.5)) >= 3, "the motions look alike")

    const key = (await tab.looksOf(".key i")).map(look => look(0.5, 0.5))
    for (const [at, color] of key.entries()) assert(key.slice(0, at).every(other => distance(color, other) > 60))
  })
}
