#!/usr/bin/env node
// A tap belongs to whatever is drawn under it. What that is comes from a picture of the map, so this
// shares neither the page's geometry nor the browser's hit testing.
import assert from "node:assert/strict"
import test from "node:test"

import { withBrowser } from "./support/chromium.mjs"
import { Random, labeled, plot, shown, toggle } from "./support/playing.mjs"

const paint = (selector, color) => `
  ${selector} { opacity: 1 !important; transition: none !important }
  ${selector}:not(.bed, .sprouts, .shine, .cross *) { fill: ${color} !important }
  ${selector}:is(.bed, .yew, .rock, .cross *) { stroke: ${color} !important }`

// Paints each plot's drawings in a color of its own, and gives each plot's pixels. It leaves out
// those on an edge, which blend two colors.
async function pixelsOf(tab, plots) {
  const colorOf = i => 0xff0000 + 8 * i
  const restore = await tab.addStyles(plots.flatMap((hides, i) => [
    paint(`${plot(hides)} :not(.halo)`, `#${colorOf(i).toString(16)}`),
    paint(`[data-cross="${hides}"] *`, `#${colorOf(i).toString(16)}`),
  ]).join(""))

  const { left, top, width, colors } = await tab.pictureOf("#map")
  await restore()
  return plots.map((_, i) => {
    const pixels = []
    for (let at = colors.indexOf(colorOf(i)); at >= 0; at = colors.indexOf(colorOf(i), at + 1)) {
      if ([-width, -1, 1, width].every(step => colors[at + step] === colorOf(i))) {
        pixels.push({ x: left + at % width + 0.5, y: top + Math.floor(at / width) + 0.5 })
      }
    }

    return pixels
  })
}

// A mistake is likeliest where a drawing comes nearest to some other plot or islander.
function outskirts(pixels, others, count) {
  const distance = (a, b) => Math.hypot(a.x - b.x, a.y - b.y)
  return others
    .map(other => pixels.map(pixel => ({ ...pixel, gap: distance(pixel, other) })))
    .map(all => all.reduce((a, b) => a.gap <= b.gap ? a : b))
    .sort((a, b) => a.gap - b.gap)
    .slice(0, count)
}

async function expectAimAt(tab, hides, where) {
  assert.deepEqual(await tab.attributes(".aimed", "aria-label"), [`Hide ${hides}`], where)
  const [hidden, viewer] = hides.split(" from "), [caption] = await tab.texts(".caption")
  assert.ok(caption.includes(hides) || caption.includes(`${viewer} will always see ${hidden}`), where)
}

function tapEverywhere({ island, size, isFinger, isPencilOn }) {
  return withBrowser(async browser => {
    const tab = await browser.openTab(), random = new Random(island)
    if (isFinger) await tab.addTouchScreen()
    await tab.resize(...size)
    await tab.visit(island)

    // A notice about the yews could cover the next plot.
    await tab.addStyles("[popover] { display: none !important }")
    const plots = (await tab.attributes(".plot", "aria-label")).map(it => it.replace("Hide ", ""))
    await toggle(tab, ...plots.filter(() => random.pick([true, false])))
    await tab.pressEnterIn(labeled("Pencil"))
    await toggle(tab, ...plots.filter(() => random.pick([true, false])))
    if (!isPencilOn) await tab.pressEnterIn(labeled("Pencil"))

    const before = await shown(tab), pixels = await pixelsOf(tab, plots), middles = []
    for (const hides of plots) middles.push(await tab.middleOf(`${plot(hides)} .halo`))
    for (const name of await tab.attributes(".islander", "aria-label")) {
      middles.push(await tab.middleOf(`${labeled(name)} .spotlight`))
    }

    for (const [i, hides] of plots.entries()) {
      for (const point of [middles[i], ...outskirts(pixels[i], middles.toSpliced(i, 1), 3)]) {
        const where = `${hides} on level ${island}, at ${point.x}, ${point.y}`
        if (isFinger) {
          await tab.tapAt(point)
        } else {
          await tab.hoverAt(point)
          await expectAimAt(tab, hides, `a hover on ${where}`)
          await tab.clickAt(point)
        }

        await expectAimAt(tab, hides, `a tap on ${where}`)
        assert.deepEqual(await tab.attributes(":focus", "aria-label"), [`Hide ${hides}`], where)

        // If the tap did just what Enter does on this plot, then Enter takes it back.
        await toggle(tab, hides)
        assert.deepEqual(await shown(tab), before, where)
        await tab.run(() => document.activeElement.blur())
      }
    }
  })
}

// On level 19 a yew reaches into the circle round Ada. Level 3 has wider plots, and gaps between.
test("a tap or a click is for the plot that's drawn there", () => Promise.all([
  { island: 20, size: [390, 844], isFinger: true },
  { island: 19, size: [1366, 768] },
  { island: 7, size: [1024, 700], isFinger: true, isPencilOn: true },
  { island: 3, size: [1366, 768], isPencilOn: true },
].map(tapEverywhere)))
