#!/usr/bin/env node
// Restarts the browser's graphics, which wipes every canvas.
import { setTimeout as sleep } from "node:timers/promises"
import { expect, test } from "./chromium.mjs"

const accelerated = [
  "--enable-gpu", "--use-gl=angle", "--use-angle=swiftshader", "--ignore-gpu-blocklist",
  "--enable-gpu-rasterization",
]

// Each canvas, shrunk to a few colors. It's read from a copy, since reading a canvas often makes
// the browser stop accelerating it.
function pictures(tab) {
  return tab.run(() => [...document.querySelectorAll("canvas")].map(canvas => {
    const pen = new OffscreenCanvas(32, 20).getContext("2d")
    pen.imageSmoothingQuality = "high"
    pen.drawImage(canvas, 0, 0, 32, 20)
    return [...pen.getImageData(0, 0, 32, 20).data]
  }))
}

async function settled_pictures(tab) {
  let last
  await expect(async () => {
    const before = String(last)
    await sleep(300)
    last = await pictures(tab)
    return String(last) === before && last.every(colors => colors.some(color => color > 0))
  }, true)
  return last
}

function expect_pictures(tab, right) {
  const is_like = (these, those) => these.every((color, i) => Math.abs(color - those[i]) <= 8)
  const ask = async () => (await pictures(tab)).map((colors, i) => is_like(colors, right[i]))
  return expect(ask, right.map(() => true))
}

async function restart_graphics(browser, tabs) {
  for (const tab of tabs) {
    await tab.run(() => {
      window.is_wiped = false
      document.addEventListener("contextlost", () => (window.is_wiped = true), { capture: true })
    })
  }

  await browser.send("Browser.crashGpuProcess")
  for (const tab of tabs) await expect(() => tab.run(() => window.is_wiped), true)
}

await test("the board and the cards come back, and the mended letter can be read", accelerated, async browser => {
  const tab = await browser.open("/")
  await tab.play("Riffle", 4)
  const before = await settled_pictures(tab)
  await restart_graphics(browser, [tab])
  await expect_pictures(tab, before)

  await tab.play("Cut", 3)
  await tab.play("Riffle", 2)
  await expect_pictures(tab, await settled_pictures(await browser.open("/")))
})
