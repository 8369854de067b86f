#!/usr/bin/env node
// When the browser restarts its graphics, every globe is drawn again as it was, unasked.
import assert from "node:assert/strict"
import { expect, overturned, start } from "./support/chromium.mjs"

// A checksum of each canvas, which is 0 if it's blank. It's read from a copy, since a canvas that's
// read often leaves the GPU.
function checksums(selector) {
  return [...document.querySelectorAll(selector)].map(canvas => {
    const { width, height } = canvas
    const pen = new OffscreenCanvas(width, height).getContext("2d", { willReadFrequently: true })
    pen.drawImage(canvas, 0, 0)
    return pen.getImageData(0, 0, width, height).data.reduce((sum, byte) => (sum * 31 + byte) | 0)
  })
}

async function try_with(flags, is_cabinet_open) {
  const browser = start({ is_new: true, flags }), tab = await browser.open("Lima")
  const pictures = selector => tab.run(checksums, selector)
  const count_drawn = async selector => (await pictures(selector)).filter(Boolean).length

  // The last of these is off the end of the shelf, so only the cabinet has ever shown it.
  const names = ["Lima", "Oslo", "Riga", "Bern", "Kyoto", "Prague"]
  await tab.press("Open the cabinet")
  await tab.add(names.map(name => overturned(name, 0.5)))
  await expect(() => tab.shelf(), names)
  await tab.visit("Lima")
  await tab.press("Open the cabinet")
  await expect(() => count_drawn("canvas"), 12)
  const [page, cabinet] = [await pictures("#globe, .plank canvas"), await pictures(".cabinet canvas")]
  const tally = await tab.tally()
  if (!is_cabinet_open) await tab.press("Close the cabinet")

  await tab.run(() => { globe.oncontextrestored = () => window.is_restored = true })
  await browser.send("Browser.crashGpuProcess")
  await expect(() => tab.run(() => window.is_restored), true)
  await expect(() => pictures("#globe, .plank canvas"), page)
  if (!is_cabinet_open) await tab.press("Open the cabinet")
  await expect(() => pictures(".cabinet canvas"), cabinet)
  assert.deepEqual(await tab.tally(), tally)
  await browser.quit()
}

await try_with([], true)
await try_with([], false)

// With a GPU, which this one only imitates, the layers that a globe is painted from are wiped too.
await try_with(["--enable-gpu", "--use-angle=swiftshader", "--ignore-gpu-blocklist"], false)
