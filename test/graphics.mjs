#!/usr/bin/env node
// When the browser restarts its graphics, every globe is drawn again as it was, unasked.
import assert from "node:assert/strict"
import { expect, overturned, start } from "./support/chromium.mjs"

const browser = start(), tab = await browser.open("Lima")
await tab.press("Open the cabinet")
await tab.add([overturned("Lima", 0.25), overturned("Oslo", 0.75)])
await expect(() => tab.shelf(), ["Lima", "Oslo"])
await tab.visit("Lima")

// A checksum of each canvas, which is 0 if it's blank.
const pictures = selector => tab.run(selector => [...document.querySelectorAll(selector)].map(canvas => {
  const pen = new OffscreenCanvas(canvas.width, canvas.height).getContext("2d", { willReadFrequently: true })
  pen.drawImage(canvas, 0, 0)
  return pen.getImageData(0, 0, canvas.width, canvas.height).data.reduce((sum, byte) => (sum * 31 + byte) | 0)
}), selector)

async function restart_graphics() {
  await tab.run(() => {
    window.is_restored = false
    document.getElementById("globe").oncontextrestored = () => is_restored = true
  })
  await browser.send("Browser.crashGpuProcess")
  await expect(() => tab.run(() => is_restored), true)
}

await expect(async () => (await pictures("canvas")).filter(Boolean).length, 3)
const [before, tally] = [await pictures("canvas"), await tab.tally()]
await restart_graphics()
await expect(() => pictures("canvas"), before, 20)
assert.deepEqual(await tab.tally(), tally)
await tab.press("Open the cabinet")
await expect(async () => (await pictures(".cabinet canvas")).filter(Boolean).length, 2)
await browser.quit()
