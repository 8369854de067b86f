#!/usr/bin/env node
// When the browser restarts its graphics, every globe is drawn again as it was, unasked.
import assert from "node:assert/strict"
import { expect, overturned, start } from "./support/chromium.mjs"

// Each canvas is read from a copy, since one that's read often leaves the GPU.
function add_reader() {
  window.pixels = selector => [...document.querySelectorAll(selector)].map(canvas => {
    const { width, height } = canvas
    const pen = new OffscreenCanvas(width, height).getContext("2d", { willReadFrequently: true })
    pen.drawImage(canvas, 0, 0)
    return pen.getImageData(0, 0, width, height).data
  })
}

const [page, cabinet] = ["#globe, .plank canvas", ".cabinet canvas"]

// `noise` is how many of a canvas's bytes may differ.
async function try_with({ is_cabinet_open, flags = [], noise = 0 }) {
  const browser = start({ is_new: true, flags }), tab = await browser.open("Lima")
  await tab.before_each_load(add_reader)
  const count_unchanged = selector => tab.run((selector, noise) => pixels(selector).filter((now, place) => {
    return now.filter((byte, at) => byte != before[selector][place][at]).length <= noise
  }).length, selector, noise)

  // The last of these is off the end of the shelf, so only the cabinet has ever shown it.
  const names = ["Lima", "Oslo", "Riga", "Bern", "Kyoto", "Prague"]
  await tab.press("Open the cabinet")
  await tab.add(names.map(name => overturned(name, 0.5)))
  await expect(() => tab.shelf(), names)
  await tab.visit("Lima")
  await tab.press("Open the cabinet")
  await expect(() => tab.run(() => pixels("canvas").filter(it => it.some(Boolean)).length), 12)
  await tab.run((...all) => { window.before = Object.fromEntries(all.map(it => [it, pixels(it)])) }, page, cabinet)
  const tally = await tab.tally()
  if (!is_cabinet_open) await tab.press("Close the cabinet")

  await tab.run(() => { globe.oncontextrestored = () => window.is_restored = true })
  await browser.send("Browser.crashGpuProcess")
  await expect(() => tab.run(() => window.is_restored), true)
  await expect(() => count_unchanged(page), 7)
  if (!is_cabinet_open) await tab.press("Open the cabinet")
  await expect(() => count_unchanged(cabinet), 6)
  assert.deepEqual(await tab.tally(), tally)
  await browser.quit()
}

await try_with({ is_cabinet_open: true })
await try_with({ is_cabinet_open: false })

// With a GPU, which this one only imitates, the layers that a globe is painted from are wiped too.
// A GPU paints a few bytes differently from one time to the next, even with no restart.
const flags = ["--enable-gpu", "--use-angle=swiftshader", "--ignore-gpu-blocklist"]
await try_with({ is_cabinet_open: false, flags, noise: 50 })
