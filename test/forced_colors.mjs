#!/usr/bin/env node
// What the page says by color still shows in a contrast theme. These tests read its pixels.
import assert from "node:assert/strict"
import test from "node:test"

import { withBrowser } from "./support/chromium.mjs"
import { labeled, toggle } from "./support/playing.mjs"

// Names a pixel by its hue, which a faded row keeps.
function nameOf(color) {
  const [r, g, b] = [color >> 16, color >> 8 & 255, color & 255]
  if (Math.max(r, g, b) - Math.min(r, g, b) < 30) return "gray"
  if (b > g && g > r) return "blue"
  if (g > r) return "green"
  if (r > 2 * g) return "red"
  return g > 170 ? "gold" : "brown"
}

// The name of the commonest color in each match.
async function colorsOf(tab, selector) {
  const { left, top, width, colors } = await tab.pictureOf("main")
  const read = it => [...document.querySelectorAll(it)].map(it => it.getBoundingClientRect().toJSON())
  return (await tab.run(read, selector)).map(box => {
    const counts = new Map()
    for (let y = Math.ceil(box.top) + 1; y < box.bottom - 2; y++) {
      for (let x = Math.ceil(box.left) + 1; x < box.right - 2; x++) {
        const color = colors[(y - top) * width + x - left]
        counts.set(color, (counts.get(color) ?? 0) + 1)
      }
    }

    return nameOf([...counts].reduce((a, b) => a[1] >= b[1] ? a : b)[0])
  })
}

// The initials of the blue-eyed in each row of six. The rest have to be brown.
async function blueEyesIn(tab, rows) {
  const colors = await colorsOf(tab, `${rows} .initial`)
  assert.deepEqual(new Set(colors), new Set(["blue", "brown"]))
  return Array.from({ length: colors.length / 6 }, (_, row) =>
    [..."ABCDEF"].filter((_, who) => colors[6 * row + who] === "blue").join(""))
}

for (const theme of ["light", "dark"]) {
  test(`the possibilities, the rumors and the legend show in a ${theme} theme`, () =>
    withBrowser(async browser => {
      const tab = await browser.openTab()
      await tab.forceColors(theme)
      await tab.visit(18)
      await toggle(tab, "Eli from Ada")
      await tab.click(`${labeled("Ada, blue eyes")} .spotlight`)
      assert.deepEqual(await blueEyesIn(tab, ".possibility"), ["ACD", "ACDE", "CD", "CDE"])
      assert.deepEqual(await blueEyesIn(tab, ".rumors"), ["ACD", "DE", "BEF"])
      assert.deepEqual(await colorsOf(tab, ".legend .mark"), ["gold", "green", "red"])
    }))
}

// Runs in the page, and marks whatever is painted in a color that means something. It goes by the
// color and not the class, so it will cover a new view too. A main button is only green for looks.
function markMeaningful() {
  const pen = new OffscreenCanvas(1, 1).getContext("2d")
  const canonical = color => (pen.fillStyle = "black", pen.fillStyle = color, pen.fillStyle)
  const meaningful = ["--blue", "--brown", "--right", "--wrong", "--gold"]
    .map(name => canonical(getComputedStyle(document.body).getPropertyValue(name)))
  for (const element of document.querySelectorAll("main *:not(.primary, svg *), .iris, .tag")) {
    const { backgroundColor, fill } = getComputedStyle(element)
    const color = canonical(element.closest("#map") ? fill : backgroundColor)
    element.toggleAttribute("data-meaningful", meaningful.includes(color))
  }
}

// Between them, these show each view that has eye colors or bells.
const scenes = {
  "a puzzle's beliefs, with right and wrong bells": async tab => {
    await tab.visit(18)
    await toggle(tab, "Eli from Ada")
    for (const name of ["Never", "Evening 4", "Ada, blue eyes", "Pencil"]) {
      await tab.pressEnterIn(labeled(name))
    }
  },
  "your own island": async tab => {
    await tab.visit("own")
    await tab.pressEnterIn(labeled("Never"))
  },
}

for (const [title, setUp] of Object.entries(scenes)) {
  test(`each color that means something is kept in ${title}`, () => withBrowser(async browser => {
    const tab = await browser.openTab()
    await tab.resize(1366, 1000)
    await setUp(tab)
    await tab.addStyles("* { transition: none !important }")
    await tab.run(markMeaningful)
    const classes = await tab.attributes("[data-meaningful]", "class")
    const read = async () =>
      (await colorsOf(tab, "[data-meaningful]")).map((color, i) => `${classes[i]} is ${color}`)

    const usual = await read()
    for (const color of ["blue", "brown", "green"]) assert.ok(usual.some(it => it.endsWith(color)))
    for (const theme of ["light", "dark"]) {
      await tab.forceColors(theme)
      assert.deepEqual(await read(), usual, theme)
    }
  }))
}
