#!/usr/bin/env node
// Only the mouse's main button acts on the map. A page test has no middle button.
import assert from "node:assert/strict"
import test from "node:test"

import { withBrowser } from "./support/chromium.mjs"
import { labeled, opened, plot, shown } from "./support/playing.mjs"

const targets = [`${plot("Bo from Ada")} .halo`, `${labeled("Ada, blue eyes")} .spotlight`]

test("a right or middle click plants nothing, and opens no beliefs", () => withBrowser(async browser => {
  const tab = await browser.openTab()
  await tab.visit(1)
  for (const button of ["right", "middle"]) {
    for (const target of targets) {
      await tab.click(target, button)
      assert.deepEqual(await shown(tab), opened([]), `a ${button} click on ${target}`)
    }
  }

  for (const target of targets) await tab.click(target)
  const { hedges, beliefs } = await shown(tab)
  assert.deepEqual([hedges, beliefs], [["Bo from Ada"], "What Ada believes"])
}))
