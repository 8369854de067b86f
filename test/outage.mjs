#!/usr/bin/env node
// Snow that the browser won't read just now isn't called damaged, or left out of a saved cabinet.
import assert from "node:assert/strict"
import { expect, overturned, sleep, start } from "./support/chromium.mjs"

const globes = [overturned("Lima", 0.25), overturned("Pargue", 0.75)]
const browser = start(), tab = await browser.open("Pargue")
await tab.press("Open the cabinet")
await tab.add(globes)
await expect(() => tab.shelf(), ["Lima", "Pargue"])

// A read can fail at any of its steps, for every globe or for only one.
await tab.before_each_load(() => {
  const break_when = (fault, type, method, fail, is_meant = () => true) => {
    const working = type.prototype[method]
    type.prototype[method] = function (...values) {
      if (sessionStorage.fault == fault && is_meant(this, ...values)) return fail()
      return working.apply(this, values)
    }
  }

  const refuse = () => { throw new DOMException("Not now", "UnknownError") }
  break_when("opening", IDBFactory, "open", refuse)
  break_when("finding", IDBObjectStore, "get", refuse)
  break_when("finding one", IDBObjectStore, "get", refuse, (_, key) => key == "snow/pargue")
  break_when("reading", Blob, "arrayBuffer", async () => refuse(), file => file.size > 10_000)
})

const set_fault = fault => tab.run(fault => sessionStorage.fault = fault, fault)

for (const fault of ["reading", "finding one", "finding", "opening"]) {
  await set_fault(fault)
  await tab.visit("Pargue")
  assert(!await tab.says("damaged"), fault)
  assert(await tab.says("Couldn't read the snow that was kept in Pargue just now"), fault)

  await tab.press("Open the cabinet")
  await expect(async () => (await tab.texts(".exhibit small")).length, fault == "finding one" ? 1 : 2)
  await tab.rename("Pargue", "Prague")
  await expect(() => tab.says("Couldn't rename it, since this browser wouldn't read its snow."), true)
  await tab.press("Cancel")
  await tab.press("Save the cabinet")
  await expect(() => tab.says("Couldn't save the cabinet"), true)
  assert(!await tab.says("damaged"), fault)
  assert.deepEqual(await tab.downloads(), [])

  // The snow is read again when it's next wanted, and so it is after a reload.
  await set_fault("none")
  for (const is_reloaded of [false, true]) {
    await (is_reloaded ? tab.visit("Pargue") : tab.press("Close the cabinet"))
    await tab.press("Open the cabinet")
    assert.deepEqual(await tab.save(), globes)
    await expect(() => tab.texts(".exhibit small"), [])
  }
}

// Removing a globe and Undo don't need its snow to be read, whenever the reads come back.
const oslo = overturned("Oslo", 0.5)
await tab.add([oslo])
await expect(() => tab.shelf(), ["Lima", "Pargue", "Oslo"])
for (const fault_at_undo of ["finding", "none"]) {
  await set_fault("finding")
  await tab.press("Remove Pargue")
  await expect(() => tab.says("Removed Pargue."), true)
  await set_fault(fault_at_undo)
  await tab.press("Undo")
  await expect(() => tab.texts(".cabinet .label"), ["Lima", "Pargue", "Oslo"])
  await set_fault("none")
  assert.deepEqual(await tab.save(), [...globes, oslo])
}

// A browser that blocks site data refuses locks too. Nobody asked for the sweep, so nothing is said.
await tab.before_each_load(() => {
  LockManager.prototype.request = async () => {
    window.was_asked = true
    throw new DOMException("Blocked", "SecurityError")
  }
})
await tab.visit("Bern")
await expect(() => tab.run(() => window.was_asked), true)
await sleep(500)
assert.deepEqual(await tab.texts(".toast"), [])
await browser.quit()
