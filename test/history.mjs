#!/usr/bin/env node
// Back and Forward in a real browser, which may bring a page back whole from its cache.
import assert from "node:assert/strict"
import test from "node:test"

import { until, withBrowser } from "./support/chromium.mjs"
import { labeled, opened, plot, shown, tally, toggle } from "./support/playing.mjs"

test("Back has the hedges that a later page of the tab planted", () => withBrowser(async browser => {
  const tab = await browser.openTab()
  await tab.visit(18)
  await toggle(tab, "Eli from Ada")
  await tab.visit(17)
  await tab.click(labeled("Next puzzle"))
  await toggle(tab, "Ada from Bo", "Ada from Cy", "Fay from Dot")
  await tab.go(-1)
  await tab.go(-1)
  assert.equal(await tally(tab), "4 hedges")

  await toggle(tab, "Cy from Bo")
  await tab.reload()
  assert.equal(await tally(tab), "5 hedges")
  await toggle(tab, "Cy from Bo")
  await tab.click(".play")
  await until("the verdict", async () => (await tab.texts(".verdict")).length > 0)
  await tab.click(labeled("All islands"))
  assert.deepEqual(await tab.texts(".score"), ["1 of 20 solved, 1 star"])
}))

test("Back brings no cross, answer, pencil or step to undo", () => withBrowser(async browser => {
  const tab = await browser.openTab()
  await tab.visit(18)
  await toggle(tab, "Eli from Ada")
  await tab.click("#ask")
  await tab.click(labeled("Pencil"))
  await tab.click(plot("Bo from Ada"))
  assert.deepEqual(await shown(tab), {
    ...opened(["Eli from Ada"]), crosses: ["Bo from Ada"], answers: 1, isPencilOn: true, canUndo: true,
  })

  await tab.visit(17)
  await tab.go(-1)
  assert.deepEqual(await shown(tab), opened(["Eli from Ada"]))
}))
