#!/usr/bin/env node
// Each way of pressing a control on the map, with the events that Chromium really sends for it.
import assert from "node:assert/strict"
import test from "node:test"

import { labeled, shown, tally } from "./support/playing.mjs"
import { withScreenReader } from "./support/screen_reader.mjs"

test("a screen reader plants, cuts, crosses out and opens beliefs", () =>
  withScreenReader(async (tab, activate) => {
    await tab.visit(1)
    await activate("Hide Bo from Ada")
    assert.equal(await tally(tab), "1 hedge")
    await activate("Hide Bo from Ada")
    assert.equal(await tally(tab), "0 hedges")
    await tab.click(labeled("Pencil"))
    await activate("Hide Bo from Ada")
    const before = await shown(tab)
    assert.deepEqual([before.hedges, before.crosses], [[], ["Bo from Ada"]])
    await activate("Ada, blue eyes")
    assert.deepEqual(await shown(tab), { ...before, beliefs: "What Ada believes" })
  }))
