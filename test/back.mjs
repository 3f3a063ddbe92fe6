#!/usr/bin/env node
// Goes Back to a page that the browser kept asleep while a later visit in the same tab went on.
import { expect, test } from "./chromium.mjs"

const jo = "#letter=GF0X4InbQudc9shCPgwMWIXqwOiFAFx5rSVn"
const secret = "The ring is in the piano"

async function visit_afresh(tab, address) {
  await tab.leave_site()
  await tab.visit(address)
}

const note = tab => () => tab.texts("textarea")

for (const [taking, steps] of [["Copy the link", -2], ["Mend it here", -3]]) {
  await test(`Back doesn't show a note that ${taking} wiped`, [], async browser => {
    const tab = await browser.open("/#write")
    await tab.type(secret)
    await visit_afresh(tab, "/#write")
    await expect(note(tab), [secret])
    await tab.click("Shred it")
    await tab.click(taking)
    await expect(() => tab.run(() => sessionStorage["riffle.draft"].includes("ring")), false)
    await tab.go(steps)
    await expect(note(tab), [""])
  })
}

await test("Back shows the latest note, and doesn't save an old one over it", [], async browser => {
  const tab = await browser.open("/#write")
  await tab.type("Dear Ann,")
  await tab.visit(`/?fbclid=1${jo}`)
  await tab.click("Write a letter")
  await tab.type(" meet me at six")
  await tab.go(-2)
  await expect(note(tab), ["Dear Ann, meet me at six"])
  await tab.click("Night")
  await tab.reload()
  await expect(note(tab), ["Dear Ann, meet me at six"])
  await expect(() => tab.run(() => document.querySelector(":checked").parentNode.textContent), "Night")
})

await test("Back shows the latest game, with its tape and its hints", [], async browser => {
  const tab = await browser.open("/")
  await visit_afresh(tab, "/")
  await tab.click("Hint")
  await tab.play("Riffle", 4)
  await tab.click("Hint")
  await tab.go(-2)
  await expect(() => tab.score(), "Pieces 5 Moves 1 Par 3")
  await tab.click("Hint")
  await tab.play("Cut", 3)
  await tab.play("Riffle", 2)
  await tab.reload()
  await tab.click("Send your result")
  await expect(() => tab.texts("dialog hgroup p"), ["3 moves and 2 hints, on a first try."])
})
