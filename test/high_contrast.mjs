#!/usr/bin/env node
// Reads the page's pixels with the browser's forced colors on.
import assert from "node:assert/strict"
import { after, test } from "node:test"
import { startChromium } from "./support/chromium.mjs"
import { contrast, distance } from "./support/pictures.mjs"

const chromium = await startChromium(), tab = await chromium.openTab()
after(() => chromium.stop())

const setColors = (forced, scheme) =>
  tab.setMedia({ "forced-colors": forced, "prefers-color-scheme": scheme, "prefers-reduced-motion": "reduce" })

const shares = Array.from({ length: 20 }, (_, at) => (at + 0.5) / 20)

// An earned star is solid, and an unearned one is an outline. Its box's corner has what's behind it.
function starShown(look) {
  const isInked = (across, down) => contrast(look(across, down), look(0.05, 0.05)) >= 3
  const inked = shares.flatMap(across => shares.filter(down => isInked(across, down))).length
  if (inked < 40) return "missing"
  return isInked(0.5, 0.55) ? "earned" : "unearned"
}

const starsIn = async selector => (await tab.looksOf(`${selector} .star`)).map(starShown)

for (const scheme of ["light", "dark"]) {
  test(`in ${scheme} high contrast, the stars, the gauges and the key can be read`, async () => {
    await setColors("active", scheme)
    await tab.newGame()
    await tab.pipe("CF AD")
    await tab.key("g")
    await tab.enter("Baker's Cottage")
    await tab.pipe("CH")
    assert.deepEqual(await starsIn("[aria-label='The Sliding Roof']"), Array(3).fill("earned"))
    assert.deepEqual(await starsIn("[aria-label='Candle Chapel']"), Array(3).fill("unearned"))
    assert.deepEqual(await starsIn(".goals"), Array(3).fill("unearned"))

    const [bag] = await tab.looksOf(".bag")
    for (const share of shares) assert.equal(contrast(bag(share, 0.5), bag(1.04, 0.5)) >= 3, share < 0.5, `at ${share}`)
    const [free, stopped] = await tab.looksOf(".pips span")
    assert(contrast(free(0.5, 0.5), stopped(0.5, 0.5)) >= 3, "the motions look alike")

    const key = (await tab.looksOf(".key i")).map(look => look(0.5, 0.5))
    for (const [at, color] of key.entries()) assert(key.slice(0, at).every(other => distance(color, other) > 60))
  })
}

// Between them, these have every kind of star and gauge, on every kind of button.
const scenes = {
  "a bare house": () => {},
  "a house that sags": () => tab.pipe("CE").then(() => tab.key("g")),
  "a house that stands": () => tab.pipe("CE EG").then(() => tab.key("g")),
  "the oven": async () => {
    for (const button of ["Fresh from the oven", "Cottage No. 2", "Fresh from the oven"]) await tab.enter(button)
  },
}

async function setUp(scene) {
  const stars = { "The Sliding Roof": 3, "Baker's Cottage": 1, "Sugar Mill": 2, "Cottage No. 1": 1, "Cottage No. 2": 2 }
  const attempts = Object.fromEntries(Object.entries(stars).map(([house, best_stars]) => [house, { best_stars }]))
  await tab.newGame({ openHouse: "Baker's Cottage", attempts })
  await scenes[scene]()
  return scene === "the oven" ? "dialog" : ".page"
}

// Whatever has no words and nothing inside it speaks only by its paint, unless it waits for some.
const marksIn = top => `${top} :empty:not(svg *, p, input, .toasts)`

const namesOf = selector => tab.run(selector => [...document.querySelectorAll(selector)].map(it =>
  `${it.parentElement.closest("[class]").className} ${it.localName}.${it.className}`), selector)

for (const scheme of ["light", "dark"]) {
  for (const scene in scenes) {
    test(`in ${scheme} high contrast, every mark in ${scene} stands out, and each star is what it should be`, async () => {
      await setColors("active", scheme)
      const top = await setUp(scene), names = await namesOf(marksIn(top))
      const standsOut = look => shares.some(down => contrast(look(0.5, down), look(0.5, -0.25)) >= 3)
      const looks = await tab.looksOf(marksIn(top))
      assert.deepEqual([...new Set(names.filter((_, at) => !standsOut(looks[at])))], [])
      const stars = await namesOf(`${top} .star`)
      assert.deepEqual(await starsIn(top), stars.map(name => name.endsWith("earned") ? "earned" : "unearned"))
    })
  }

  test(`in ${scheme} high contrast, the key and the sticks keep the colors that they usually have`, async () => {
    await setUp("a house that sags")
    const colors = []
    for (const forced of ["none", "active"]) {
      await setColors(forced, scheme)
      const key = (await tab.looksOf(".key i")).flatMap(look => [0.06, 0.25, 0.5, 0.75].map(across => look(across, 0.5)))
      const sticks = await tab.run(() => [...document.querySelectorAll(".crumb")].map(it => getComputedStyle(it).stroke))
      colors.push({ key, sticks })
    }

    assert.deepEqual(colors[1], colors[0])
  })
}
