#!/usr/bin/env node
// A Ctrl-click on the shelf opens that globe in another tab, and leaves this tab's as it is.
import assert from "node:assert/strict"
import { expect, origin, overturned, sleep, start } from "./support/chromium.mjs"

const browser = start(), tab = await browser.open("Oslo")
await tab.press("Open the cabinet")

// Lima has no snow, so its tally would be far from Oslo's.
await tab.add([overturned("Oslo", 0.25), { name: "Lima" }])
await expect(() => tab.shelf(), ["Oslo", "Lima"])

await tab.visit("Oslo")
const tally = await tab.tally()

const control_key = 2, place = await tab.find("Lima")
for (const type of ["mousePressed", "mouseReleased"]) {
  await tab.send("Input.dispatchMouseEvent", { type, ...place, button: "left", clickCount: 1, modifiers: control_key })
}

async function addresses() {
  const { targetInfos } = await browser.send("Target.getTargets")
  return targetInfos.map(target => target.url).filter(url => url.startsWith(origin)).sort()
}

await expect(addresses, [`${origin}/?name=Lima`, `${origin}/?name=Oslo`])
await sleep(1000)
assert.equal(await tab.run(() => document.title), "Oslo in a Snow Globe")
assert.deepEqual(await tab.tally(), tally)
await browser.quit()
