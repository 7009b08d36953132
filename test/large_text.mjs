#!/usr/bin/env node
// The map stays large enough to play on, whatever font size the browser is set to.
import assert from "node:assert/strict"
import test from "node:test"

import { withBrowser } from "./support/chromium.mjs"
import { Random, labeled, shown, tally, toggle } from "./support/playing.mjs"

const mapWidth = tab => tab.run(() => document.querySelector("#map").getBoundingClientRect().width)

test("with large text, a click on Ada opens her beliefs", () => withBrowser(async browser => {
  const tab = await browser.openTab()
  await tab.visit(20)
  await toggle(tab, "Dot from Cy", "Eli from Cy")
  for (const fontSize of [24, 20]) {
    for (const size of [[1280, 720], [1024, 700], [1200, 800], [1366, 768]]) {
      const where = `${fontSize} pixels, at ${size}`
      await tab.setFontSize(fontSize)
      await tab.resize(...size)
      await tab.reload()
      const widthBefore = await mapWidth(tab)
      await tab.click(`${labeled("Ada, blue eyes")} .spotlight`)
      assert.equal((await shown(tab)).beliefs, "What Ada believes", where)
      assert.equal(await tally(tab), "2 hedges", where)
      assert.ok(widthBefore >= 400 && await mapWidth(tab) >= 400, where)
    }
  }
}))

// Runs in the page, and lists whatever makes the map hard to play on.
function faultsOfLayout() {
  const boxes = selector => [...document.querySelectorAll(selector)].map(it => it.getBoundingClientRect())
  const overlap = (a, b) => a.left < b.right && b.left < a.right && a.top < b.bottom && b.top < a.bottom
  const overlapsCircle = (box, circle) => {
    const radius = circle.width / 2, x = circle.left + radius, y = circle.top + radius
    const gap = (low, at, high) => Math.max(low - at, at - high, 0)
    return Math.hypot(gap(box.left, x, box.right), gap(box.top, y, box.bottom)) < radius
  }

  const [map] = boxes("#map"), page = document.documentElement, faults = []
  if (map.width < 400) faults.push(`the map is ${map.width} wide`)
  if (map.left < 0 || map.right > page.clientWidth) faults.push("the map is cut off")
  if (boxes(".goal, .notebook, .primer").some(it => overlap(it, map))) faults.push("a panel covers the map")
  for (const tool of boxes(".tools button")) {
    if (boxes(".spotlight").some(it => overlapsCircle(tool, it))) faults.push("a tool covers an islander")
    if (boxes(".plot, .wish").some(it => overlap(tool, it))) faults.push("a tool covers a plot or a bell")
  }

  return faults
}

const range = (from, to) => Array.from({ length: to - from + 1 }, (_, i) => from + i)

// These levels have six, five and four islanders, who stand in different places.
function trySizes(isTouch) {
  return withBrowser(async browser => {
    const tab = await browser.openTab(), random = new Random(isTouch ? 1 : 2)
    if (isTouch) await tab.addTouchScreen()
    for (const island of [20, 7, 3]) {
      await tab.visit(island)
      for (const fontSize of range(16, 24)) {
        await tab.setFontSize(fontSize)
        await tab.pressEnterIn(".islander")
        const drawn = range(1, 12).map(() => [random.pick(range(1024, 1920)), random.pick(range(700, 1100))])
        for (const size of [[1024, 700], [1180, 700], [1920, 700], ...drawn]) {
          await tab.resize(...size)
          const where = `level ${island}, ${fontSize} pixels, at ${size}${isTouch ? ", by touch" : ""}`
          assert.deepEqual(await tab.run(faultsOfLayout), [], where)
        }
      }
    }
  })
}

test("at any font size and in any large window, the map is wide and uncovered", () =>
  Promise.all([false, true].map(trySizes)))

test("at any font size, asking closes the beliefs just where they'd cover the answer", () =>
  withBrowser(async browser => {
    const tab = await browser.openTab()
    for (const fontSize of [16, 20, 24]) {
      for (const width of [1024, 1180, 1400, 1600, 1920]) {
        await tab.setFontSize(fontSize)
        await tab.resize(width, 800)
        await tab.visit(3)
        await tab.pressEnterIn(".islander")
        const isOverGoal = await tab.run(() => {
          const [goal, notebook] = [".goal", ".notebook"].map(it => document.querySelector(it))
          return notebook.getBoundingClientRect().left < goal.getBoundingClientRect().right
        })

        await tab.pressEnterIn("#ask")
        assert.equal((await shown(tab)).beliefs === null, isOverGoal, `${fontSize} pixels, at ${width}`)
      }
    }
  }))
