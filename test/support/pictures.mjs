// Has `stet eval` take pictures of the page, and reads their pixels, which a page test can't.
import assert from "node:assert/strict"
import { execFileSync } from "node:child_process"
import { readFileSync } from "node:fs"
import { inflateSync } from "node:zlib"

// Takes each of these steps in turn, in one tab, and returns a picture for each by its name. A step
// can use the helpers in playing.tests.
export function takePictures(steps) {
  const line = [
    `tab = test_tabs.open_tab("/"); tab.set_reduced_motion(true); tab.reload()`,
    `board = tab.bounding_box(css("#board")); bag = tab.bounding_box(css(".bag"))`,
    ...Object.entries(steps).map(([name, step]) => `${step}; tab.screenshot("looks-${name}")`),
    `[board.x, board.y, board.width / 800.0, bag.x, bag.y + bag.height / 2.0, bag.width]`,
  ].join("; ")
  const output = execFileSync("stet", ["eval", "site/src/playing.tests", "--for", "10m", line]).toString()
  const places = output.match(/=> (\[.*\])/)
  assert(places, output)
  const [boardX, boardY, scale, bagX, bagY, bagWidth] = JSON.parse(places[1])

  return Object.fromEntries(Object.keys(steps).map(name => {
    const colorAt = readPng(readFileSync(`tmp/screenshots/looks-${name}.png`))
    return [name, {
      onBoard: (x, y) => colorAt(boardX + x * scale, boardY + y * scale),
      // The gauge is only found in the first house.
      onGauge: share => colorAt(bagX + share * bagWidth, bagY),
    }]
  }))
}

// Returns a function that gives a pixel's red, green and blue.
export function readPng(file) {
  const chunks = []
  for (let at = 8; at < file.length; at += file.readUInt32BE(at) + 12) {
    if (file.toString("latin1", at + 4, at + 8) !== "IDAT") continue
    chunks.push(file.subarray(at + 8, at + 8 + file.readUInt32BE(at)))
  }

  const depth = { 2: 3, 6: 4 }[file[25]], stride = 1 + depth * file.readUInt32BE(16)
  assert(depth && file[24] === 8, "the picture isn't in 8-bit color")
  const bytes = inflateSync(Buffer.concat(chunks))

  // Each row's first byte says which neighbors its pixels were stored as differences from.
  for (let row = 0; row < bytes.length; row += stride) {
    for (let at = row + 1; at < row + stride; at++) {
      const hasLeft = at - depth > row
      const left = hasLeft ? bytes[at - depth] : 0, up = row ? bytes[at - stride] : 0
      const corner = hasLeft && row ? bytes[at - stride - depth] : 0
      const miss = guess => Math.abs(left + up - corner - guess)
      const paeth = [left, up, corner].reduce((best, next) => miss(next) < miss(best) ? next : best)
      bytes[at] += [0, left, up, (left + up) >> 1, paeth][bytes[row]]
    }
  }

  return (x, y) => {
    const at = Math.floor(y) * stride + 1 + Math.floor(x) * depth
    return [...bytes.subarray(at, at + 3)]
  }
}

export const distance = (one, other) => Math.hypot(...one.map((part, at) => part - other[at]))

// WCAG's contrast ratio, which asks for 3 in a graphic.
export function contrast(one, other) {
  const linear = part => part <= 10 ? part / 255 / 12.92 : ((part / 255 + 0.055) / 1.055) ** 2.4
  const lights = [one, other].map(([red, green, blue]) =>
    0.2126 * linear(red) + 0.7152 * linear(green) + 0.0722 * linear(blue) + 0.05)
  return Math.max(...lights) / Math.min(...lights)
}
