#!/usr/bin/env node
// Each way of pressing a control on the map, with the events that Chromium really sends for it.
import assert from "node:assert/strict"
import test from "node:test"

import { Random, labeled, shown, tally } from "./support/playing.mjs"
import { withScreenReader } from "./support/screen_reader.mjs"

test("a screen reader plants, cuts, crosses out and opens beliefs", () =>
  withScreenReader(async (tab, activate) => {
    await tab.visit(1)
    await activate("Hide Bo from Ada")
    assert.equal(await tally(tab), "1 hedge")
    await activate("Hide Bo from Ada")
    assert.equal(await tally(tab), "0 hedges")
    await tab.click(labeled("Pencil"))
    await activate("Hide Bo from Ada")
    const before = await shown(tab)
    assert.deepEqual([before.hedges, before.crosses], [[], ["Bo from Ada"]])
    await activate("Ada, blue eyes")
    assert.deepEqual(await shown(tab), { ...before, beliefs: "What Ada believes" })
  }))

// Presses each control of an island twice, with the pencil off and then on, and gives what's shown
// after each press. This takes whatever can have the focus, so it will cover a new control too.
async function pressEach({ island, size }, chooseWay) {
  const seen = []
  await withScreenReader(async (tab, activate) => {
    const ways = {
      enter: name => tab.pressEnterIn(labeled(name)),
      click: name => tab.click(labeled(name)),
      tap: async name => tab.tapAt(await tab.middleOf(labeled(name))),
      activate,
    }

    await tab.addTouchScreen()
    await tab.resize(...size)
    await tab.visit(island)
    for (const _ of ["off", "on"]) {
      for (const [i, name] of (await tab.attributes("#map [tabindex]", "aria-label")).entries()) {
        // Every third plot is left with a hedge or a cross on it.
        for (let presses = i % 3 === 0 ? 1 : 2; presses > 0; presses--) {
          const way = chooseWay()
          await ways[way](name)
          seen.push({ step: `${way} on ${name}`, state: await shown(tab) })

          // The beliefs may cover the map.
          if (seen.at(-1).state.beliefs) await tab.pressEnterIn(labeled("Close beliefs"))
        }
      }

      await tab.pressEnterIn(labeled("Pencil"))
    }
  })

  return seen
}

// Level 7 has yews, and level 6 has rocks. The last screen is a phone on its side, which scrolls.
for (const scene of [
  { island: 7, size: [1366, 768] },
  { island: 6, size: [390, 844] },
  { island: 1, size: [667, 375], ways: ["tap"] },
  { island: 3, size: [667, 375] },
]) {
  const { island, size, ways = ["activate", "click", "tap"] } = scene
  test(`${ways.join(" or ")} does just what Enter does, on level ${island} at ${size}`, async () => {
    const random = new Random(island)
    const [wanted, got] = await Promise.all([
      pressEach(scene, () => "enter"),
      pressEach(scene, () => random.pick(ways)),
    ])

    assert.ok(wanted.some(({ state }) => state.hedges.length > 0 && state.crosses.length > 0))
    for (const [i, { step, state }] of got.entries()) assert.deepEqual(state, wanted[i].state, step)
  })
}
