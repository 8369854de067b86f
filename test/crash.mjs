#!/usr/bin/env node
// A browser that's killed may lose the last changes, but each globe that comes back has its snow.
import assert from "node:assert/strict"
import { expect, overturned, sleep, start } from "./support/chromium.mjs"

const globes = [overturned("Lima", 0.25), overturned("Pargue", 0.75)]

// Makes a change in a browser that has just started, and gives the cabinet that outlasts the kill.
async function crash_after(change, seconds, name_on_show) {
  let browser = start({ is_new: true }), tab = await browser.open("Lima")
  await tab.press("Open the cabinet")
  await tab.add(globes)
  await expect(() => tab.shelf(), ["Lima", "Pargue"])
  await browser.quit()

  browser = start(), tab = await browser.open("Lima")
  await tab.press("Open the cabinet")
  await change(tab)
  await sleep(seconds * 1000)
  await browser.kill()

  browser = start(), tab = await browser.open(name_on_show)
  if ((await tab.shelf()).includes(name_on_show)) {
    assert.deepEqual(await tab.tally(), ["0", "0", "0", "4,000"])
  }

  await tab.press("Open the cabinet")
  const left = await tab.save()
  await browser.quit()
  await expect(() => left.map(globe => globe.snow), globes.slice(0, left.length).map(it => it.snow), 0)
  return left.map(globe => globe.name).join(" ")
}

async function rename(tab) {
  await tab.rename("Pargue", "Prague")
  await expect(() => tab.shelf(), ["Lima", "Prague"])
}

async function remove(tab) {
  await tab.press("Remove Pargue")
  await tab.press("Dismiss")
}

assert.match(await crash_after(rename, 1, "Pargue"), /^Lima (Pargue|Prague)$/)
assert.match(await crash_after(rename, 3, "Prague"), /^Lima (Pargue|Prague)$/)
assert.match(await crash_after(remove, 1, "Pargue"), /^Lima( Pargue)?$/)
