// Presses controls as assistive tools do, by their default action in the accessibility tree.
import { createHash } from "node:crypto"
import { join } from "node:path"

import { until, withBrowser } from "./chromium.mjs"

const folder = join(import.meta.dirname, "reader")

// Chromium names an extension by the hash of its folder, in the letters from a to p.
const id = createHash("sha256").update(folder).digest("hex").slice(0, 32)
  .replace(/./g, digit => "abcdefghijklmnop"[parseInt(digit, 16)])

const flags = [
  `--load-extension=${folder}`,
  `--allowlisted-extension-id=${id}`,
  "--force-renderer-accessibility",
]

async function doDefaultAction(name, url) {
  const desktop = await new Promise(resolve => chrome.automation.getDesktop(resolve))
  const control = desktop.findAll({ attributes: { name } }).find(it => it.root.docUrl === url)
  control?.doDefault()
  return !!control
}

// Runs `steps(tab, activate)`, where `activate` takes a control's name.
export function withScreenReader(steps) {
  return withBrowser(async browser => {
    const worker = await until("the extension", async () => {
      const { targetInfos } = await browser.send("Target.getTargets")
      return targetInfos.find(it => it.url.includes(id))
    })

    const reader = await browser.attach(worker.targetId), tab = await browser.openTab()
    await steps(tab, async name => {
      const url = await tab.run(() => {
        window.isClicked = false
        addEventListener("click", () => window.isClicked = true, { capture: true, once: true })
        return location.href
      })

      await until(name, () => reader.run(doDefaultAction, name, url))
      await until(`a click on ${name}`, () => tab.run(() => window.isClicked))
      await tab.settle()
    })
  }, flags)
}
