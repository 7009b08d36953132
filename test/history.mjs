#!/usr/bin/env node
// Back and Forward in a real browser, which may bring a page back whole from its cache.
import assert from "node:assert/strict"
import test from "node:test"

import { until, withBrowser } from "./support/chromium.mjs"
import { Random, labeled, opened, plot, shown, tally, toggle } from "./support/playing.mjs"

test("Back has the hedges that a later page of the tab planted", () => withBrowser(async browser => {
  const tab = await browser.openTab()
  await tab.visit(18)
  await toggle(tab, "Eli from Ada")
  await tab.visit(17)
  await tab.click(labeled("Next puzzle"))
  await toggle(tab, "Ada from Bo", "Ada from Cy", "Fay from Dot")
  await tab.go(-1)
  await tab.go(-1)
  assert.equal(await tally(tab), "4 hedges")

  await toggle(tab, "Cy from Bo")
  await tab.reload()
  assert.equal(await tally(tab), "5 hedges")
  await toggle(tab, "Cy from Bo")
  await tab.click(".play")
  await until("the verdict", async () => (await tab.texts(".verdict")).length > 0)
  await tab.click(labeled("All islands"))
  assert.deepEqual(await tab.texts(".score"), ["1 of 20 solved, 1 star"])
}))

test("Back brings no cross, answer, pencil or step to undo", () => withBrowser(async browser => {
  const tab = await browser.openTab()
  await tab.visit(18)
  await toggle(tab, "Eli from Ada")
  await tab.click("#ask")
  await tab.click(labeled("Pencil"))
  await tab.click(plot("Bo from Ada"))
  assert.deepEqual(await shown(tab), {
    ...opened(["Eli from Ada"]), crosses: ["Bo from Ada"], answers: 1, isPencilOn: true, canUndo: true,
  })

  await tab.visit(17)
  await tab.go(-1)
  assert.deepEqual(await shown(tab), opened(["Eli from Ada"]))
}))

test("Back and Forward keep the hedges across a visit to another site", () => withBrowser(async browser => {
  const tab = await browser.openTab()
  await tab.visit(18)
  await toggle(tab, "Eli from Ada")
  await tab.visitAnotherSite()
  await tab.visit(18)
  await toggle(tab, "Ada from Bo")
  await tab.go(-2)
  assert.equal(await tally(tab), "2 hedges")
  await toggle(tab, "Ada from Cy")
  await tab.go(2)
  assert.equal(await tally(tab), "3 hedges")
}))

// Two addresses name level 1, so that some steps of the history stay on the same island.
const addresses = ["1", "1&from=a-friend", "2", "calm-7", "own"]

// These plots are open on all of those islands.
const plots = ["Ada from Bo", "Cy from Bo", "Ada from Cy", "Bo from Cy"]

const islandIn = tab => tab.run(() => new URLSearchParams(location.search).get("island"))

// Leaves something of each kind that opening an island has to clear.
async function play(tab, random, changesHedges = true) {
  if (changesHedges) {
    await toggle(tab, random.pick(plots), random.pick(plots), random.pick(plots))
    await tab.pressEnterIn(labeled("Undo"))
  }

  if (await islandIn(tab) !== "own") {
    await tab.pressEnterIn("#ask")
    await tab.pressEnterIn(labeled("Pencil"))
    await toggle(tab, "Cy from Ada")
  }

  await tab.pressEnterIn(labeled("Evening 1"))
  await tab.pressEnterIn(".islander")
}

function walk(seed) {
  return withBrowser(async browser => {
    const tab = await browser.openTab(), random = new Random(seed), latest = new Map()
    let returnsFromCache = 0
    await tab.visit(1)
    for (let step = 0; step < 30; step++) {
      // A change drops the other pages from the cache, so some steps make none.
      await play(tab, random, random.pick([true, false]))
      latest.set(await islandIn(tab), (await shown(tab)).hedges)
      const page = await tab.run(() => window.mark ??= performance.timeOrigin)

      const { currentIndex, entries } = await tab.send("Page.getNavigationHistory")
      const jumps = [-3, -2, -1, 1, 2].filter(by => entries[currentIndex + by]?.url.startsWith(browser.origin))
      const way = random.pick(["address bar", "another site", "link", ...jumps])
      if (way === "address bar" || way === "another site") {
        if (way === "another site") await tab.visitAnotherSite()
        await tab.visit(random.pick(addresses))
      } else if (way === "link") {
        const address = await tab.run(() => location.search)
        const links = ["?island=1", "?island=2", "?island=own"].filter(it => it !== address)
        const before = await islandIn(tab)
        await tab.click(labeled("All islands"))
        await tab.click(`dialog [href="${random.pick(links)}"]`)

        // A link to the island that's open leaves it as it is.
        if (await islandIn(tab) === before) continue
      } else {
        await tab.go(way)
        if (await tab.run(left => (window.mark ?? left) !== left, page)) returnsFromCache++
      }

      const hedges = latest.get(await islandIn(tab)) ?? []
      assert.deepEqual(await shown(tab), opened(hedges), `seed ${seed}, step ${step}, by ${way}`)
    }

    assert.ok(returnsFromCache > 0, `seed ${seed} brought no page back from the cache`)
  })
}

test("any way through the history opens each island afresh, with its latest hedges", () =>
  Promise.all([1, 2, 3].map(walk)))

test("Back to another address of the same island opens it afresh", () =>
  withBrowser(async browser => {
    const tab = await browser.openTab()
    await tab.visit("1&from=a-friend")
    await tab.click(labeled("All islands"))
    await tab.click('dialog [href="?island=1"]')
    await play(tab, new Random(1))
    const { hedges } = await shown(tab)
    await tab.go(-1)
    assert.deepEqual(await shown(tab), opened(hedges))
  }))

test("after Back, the page reads just as it does after a reload", () => withBrowser(async browser => {
  const tab = await browser.openTab(), words = () => tab.run(() => document.body.innerText)
  await tab.visit(18)
  await play(tab, new Random(1))
  await tab.click(".rumors [role=tab]:last-child")
  await tab.click(".goal summary")
  await tab.pressEnterIn(labeled("All islands"))
  await tab.visit(17)
  await tab.go(-1)
  const afterBack = await words()
  await tab.reload()
  assert.equal(afterBack, await words())
}))

const refuseSaves = () => { Storage.prototype.setItem = () => { throw new DOMException("full") } }

test("Back keeps hedges that the browser wouldn't save", () => withBrowser(async browser => {
  const tab = await browser.openTab()
  await tab.visit(1)
  await toggle(tab, "Bo from Ada")
  await tab.run(refuseSaves)
  await toggle(tab, "Cy from Ada")
  await tab.click(labeled("Next puzzle"))
  await toggle(tab, "Ada from Bo")
  await tab.visit(3)
  await tab.run(refuseSaves)
  await toggle(tab, "Bo from Ada")
  await tab.go(-1)
  assert.deepEqual((await shown(tab)).hedges, ["Ada from Bo"])
  await tab.go(-1)
  assert.deepEqual((await shown(tab)).hedges, ["Bo from Ada", "Cy from Ada"])
}))
