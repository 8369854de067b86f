#!/usr/bin/env node
// With the site over a real quota, a refused change in any tab leaves Undo working.
import assert from "node:assert/strict"
import { expect, origin, overturned, sleep, start } from "../test/support/chromium.mjs"

const globes = [overturned("Pargue", 0.25), overturned("Lima", 0.5), overturned("Oslo", 0.75)]
const browser = start()
const [tab, other] = [await browser.open("Lima"), await browser.open("Bern")]
await tab.press("Open the cabinet")
await tab.add(globes)
await expect(() => other.shelf(), ["Pargue", "Lima", "Oslo"])
await other.press("Open the cabinet")

// Here there's room for another Oslo's snow, but not for its name, and then Undo can write no file.
await tab.press("Remove Oslo")
await expect(() => other.shelf(), ["Pargue", "Lima"])
await other.run(() => {
  for (let size = 1 << 23, filler = ""; size >= 1; size /= 2) {
    try { filler = localStorage.filler = filler + "x".repeat(size) } catch {}
  }
})
await other.add([overturned("Oslo", 1)])
await expect(() => other.says("Couldn't add that file's globes"), true)
await other.run(() => localStorage.removeItem("filler"))
await tab.run(() => { IDBObjectStore.prototype.put = () => { throw new QuotaExceededError() } })
await expect(() => tab.run(() => "filler" in localStorage), false)
await tab.press("Undo")
await expect(() => tab.shelf(), ["Pargue", "Lima", "Oslo"], 10)
assert.deepEqual(await tab.save(), globes)

await tab.visit("Lima")
await tab.press("Open the cabinet")
await tab.send("Storage.overrideQuotaForOrigin", { origin, quotaSize: 1000 })

// Chromium trusts its last measure of the room for 30 seconds.
await sleep(33_000)

async function rename(changer) {
  await changer.rename("Pargue", "Prague")
  await expect(() => changer.says("Couldn't rename it, since this browser has no room."), true)
  await changer.press("Cancel")
}

async function keep(changer) {
  await changer.press("Keep this globe")
  await expect(() => changer.says("Couldn't keep Bern, since this browser has no room."), true)
}

// This Oslo has no snow, so there's always room to write it.
async function add(changer) {
  await changer.add([{ name: "Oslo" }, overturned("Riga", 1)])
  await expect(() => changer.says("Couldn't add that file's globes"), true)
}

for (const [change, changer] of [[rename, tab], [rename, other], [keep, other], [add, tab], [add, other]]) {
  await tab.press("Remove Oslo")
  await expect(() => changer.shelf(), ["Pargue", "Lima"])
  await change(changer)
  await tab.press("Undo")
  await expect(() => tab.shelf(), ["Pargue", "Lima", "Oslo"], 10)
  assert.deepEqual(await tab.save(), globes)
}

await browser.quit()
