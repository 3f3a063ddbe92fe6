#!/usr/bin/env node
// Restarts the browser's graphics, which wipes every canvas.
import { setTimeout as sleep } from "node:timers/promises"
import { expect, test } from "./chromium.mjs"

const accelerated = [
  "--enable-gpu", "--use-gl=angle", "--use-angle=swiftshader", "--ignore-gpu-blocklist",
  "--enable-gpu-rasterization",
]

// Each canvas, shrunk to a few colors. It's read from a copy, since reading a canvas often makes
// the browser stop accelerating it.
function pictures(tab) {
  return tab.run(() => [...document.querySelectorAll("canvas")].map(canvas => {
    const pen = new OffscreenCanvas(32, 20).getContext("2d")
    pen.imageSmoothingQuality = "high"
    pen.drawImage(canvas, 0, 0, 32, 20)
    return [...pen.getImageData(0, 0, 32, 20).data]
  }))
}

async function settled_pictures(tab) {
  let last
  await expect(async () => {
    const before = String(last)
    await sleep(300)
    last = await pictures(tab)
    return String(last) === before && last.every(colors => colors.some(color => color > 0))
  }, true)
  return last
}

function expect_pictures(tab, right) {
  const is_like = (these, those) => these.every((color, i) => Math.abs(color - those[i]) <= 8)
  const ask = async () => (await pictures(tab)).map((colors, i) => is_like(colors, right[i]))
  return expect(ask, right.map(() => true))
}

async function restart_graphics(browser, tabs) {
  for (const tab of tabs) {
    await tab.run(() => {
      window.is_wiped = false
      document.addEventListener("contextlost", () => (window.is_wiped = true), { capture: true })
    })
  }

  await browser.send("Browser.crashGpuProcess")
  for (const tab of tabs) await expect(() => tab.run(() => window.is_wiped), true)
}

await test("the board and the cards come back, and the mended letter can be read", accelerated, async browser => {
  const tab = await browser.open("/")
  await tab.play("Riffle", 4)
  const before = await settled_pictures(tab)
  await restart_graphics(browser, [tab])
  await expect_pictures(tab, before)

  await tab.play("Cut", 3)
  await tab.play("Riffle", 2)
  await expect_pictures(tab, await settled_pictures(await browser.open("/")))
})

const jo = "GF0X4InbQudc9shCPgwMWIXqwOiFAFx5rSVn"

await test("every picture on every screen comes back, each time", accelerated, async browser => {
  const tabs = []
  for (const address of [`/#letter=${jo}`, `/#scoreboard=${jo}`, "/#mailbag", "/#write", "/#write", "/"]) {
    tabs.push(await browser.open(address))
  }

  const [writing, shredded, mended] = tabs.slice(3)
  await writing.type("Dear Ann,")
  await shredded.type("Dear Bo,")
  await shredded.click("Shred it")
  for (const [shuffle, gap] of [["Riffle", 4], ["Cut", 3], ["Riffle", 2]]) await mended.play(shuffle, gap)

  const before = await Promise.all(tabs.map(settled_pictures))
  for (let restarts = 0; restarts < 2; restarts++) {
    await restart_graphics(browser, tabs)
    for (const [i, tab] of tabs.entries()) await expect_pictures(tab, before[i])
  }
})
