#!/usr/bin/env node
// Errands that are asked for at once are carried out in order, and each caller gets its own answer.
import assert from "node:assert/strict"
import { expect, overturned, start } from "./support/chromium.mjs"

const [lima, oslo, riga] = [overturned("Lima", 0.25), overturned("Oslo", 0.5), overturned("Riga", 0.75)]

function act_as_plain_http() {
  Object.defineProperty(window, "isSecureContext", { value: false })
  delete Navigator.prototype.locks
}

async function open_cabinet({ has_locks }) {
  const browser = start({ is_new: true }), tab = await browser.open("Lima")
  if (!has_locks) await tab.before_each_load(act_as_plain_http)
  await tab.visit("Lima")
  await tab.press("Open the cabinet")
  await tab.add([lima, oslo, riga])
  await expect(() => tab.shelf(), ["Lima", "Oslo", "Riga"])
  return { browser, tab }
}

for (const has_locks of [true, false]) {
  const { browser, tab } = await open_cabinet({ has_locks })
  await tab.run(labels => {
    const buttons = [...document.querySelectorAll(".cabinet button")]
    for (const label of labels) buttons.find(it => (it.ariaLabel ?? it.innerText.trim()) == label).click()
  }, ["Save the cabinet", "Remove Oslo", "Move Lima later", "Save the cabinet"])

  await expect(async () => (await tab.downloads()).map(file => JSON.parse(file).globes), [[lima, oslo, riga], [riga, lima]])
  await tab.rename("Riga", "LIMA")
  await expect(() => tab.texts("#complaint"), ["You already have a globe called Lima."])
  await tab.press("Cancel")
  await tab.rename("Riga", "Bern")
  await expect(() => tab.texts("#complaint"), [])
  assert.deepEqual(await tab.save(), [{ ...riga, name: "Bern" }, lima])
  await browser.quit()
}

// A turn that's refused is reported, and doesn't hold up the next.
const { browser, tab } = await open_cabinet({ has_locks: true })
await tab.run(() => { navigator.locks.request = async () => { throw new DOMException("Blocked", "SecurityError") } })
await tab.rename("Riga", "Bern")
await expect(() => tab.texts("#complaint"), ["Couldn't rename it, since this browser has no room. Nothing has changed."])
assert(await tab.says("Couldn't change your shelf, since this browser has no room. Nothing has changed."))
await tab.run(() => delete navigator.locks.request)
await tab.press("Save")
await expect(() => tab.shelf(), ["Lima", "Oslo", "Bern"])
await browser.quit()
