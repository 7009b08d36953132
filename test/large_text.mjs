#!/usr/bin/env node
// The map stays large enough to play on, whatever font size the browser is set to.
import assert from "node:assert/strict"
import test from "node:test"

import { withBrowser } from "./support/chromium.mjs"
import { labeled, shown, tally, toggle } from "./support/playing.mjs"

const mapWidth = tab => tab.run(() => document.querySelector("#map").getBoundingClientRect().width)

test("with large text, a click on Ada opens her beliefs", () => withBrowser(async browser => {
  const tab = await browser.openTab()
  await tab.visit(20)
  await toggle(tab, "Dot from Cy", "Eli from Cy")
  for (const fontSize of [24, 20]) {
    for (const size of [[1280, 720], [1024, 700], [1200, 800], [1366, 768]]) {
      const where = `${fontSize} pixels, at ${size}`
      await tab.setFontSize(fontSize)
      await tab.resize(...size)
      await tab.reload()
      const widthBefore = await mapWidth(tab)
      await tab.click(`${labeled("Ada, blue eyes")} .spotlight`)
      assert.equal((await shown(tab)).beliefs, "What Ada believes", where)
      assert.equal(await tally(tab), "2 hedges", where)
      assert.ok(widthBefore >= 400 && await mapWidth(tab) >= 400, where)
    }
  }
}))
