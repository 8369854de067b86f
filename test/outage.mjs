#!/usr/bin/env node
// Snow that the browser won't read just now isn't called damaged, or left out of a saved cabinet.
import assert from "node:assert/strict"
import { expect, overturned, start } from "./support/chromium.mjs"

const globes = [overturned("Lima", 0.25), overturned("Pargue", 0.75)]
const browser = start(), tab = await browser.open("Pargue")
await tab.press("Open the cabinet")
await tab.add(globes)
await expect(() => tab.shelf(), ["Lima", "Pargue"])

await tab.before_each_load(() => {
  const refuse = () => { throw new DOMException("Not now", "UnknownError") }
  if (sessionStorage.fault == "opening") IDBFactory.prototype.open = refuse
})

async function load_with(fault) {
  await tab.run(fault => sessionStorage.fault = fault, fault)
  await tab.visit("Pargue")
}

await load_with("opening")
assert(!await tab.says("damaged"))
assert(await tab.says("Couldn't read the snow that was kept in Pargue just now"))
await tab.press("Open the cabinet")
await tab.press("Save the cabinet")
await expect(() => tab.says("Couldn't save the cabinet"), true)
assert(!await tab.says("damaged"))
assert.deepEqual(await tab.downloads(), [])

await load_with("none")
await tab.press("Open the cabinet")
assert.deepEqual(await tab.save(), globes)
await browser.quit()
