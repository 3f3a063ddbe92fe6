#!/usr/bin/env node
// Goes Back to a page that the browser kept asleep while a later visit in the same tab went on.
import { expect, test } from "./chromium.mjs"

const jo = "#letter=GF0X4InbQudc9shCPgwMWIXqwOiFAFx5rSVn"
const secret = "The ring is in the piano"

async function visit_afresh(tab, address) {
  await tab.leave_site()
  await tab.visit(address)
}

const note = tab => () => tab.texts("textarea")

for (const [taking, steps] of [["Copy the link", -2], ["Mend it here", -3]]) {
  await test(`Back doesn't show a note that ${taking} wiped`, [], async browser => {
    const tab = await browser.open("/#write")
    await tab.type(secret)
    await visit_afresh(tab, "/#write")
    await expect(note(tab), [secret])
    await tab.click("Shred it")
    await tab.click(taking)
    await expect(() => tab.run(() => sessionStorage["riffle.draft"].includes("ring")), false)
    await tab.go(steps)
    await expect(note(tab), [""])
    await tab.type("Dear Ann,")
    await tab.go(2)
    await expect(note(tab), ["Dear Ann,"])
  })
}

await test("Back shows the latest note, and doesn't save an old one over it", [], async browser => {
  const tab = await browser.open("/#write")
  await tab.type("Dear Ann,")
  await tab.visit(`/?fbclid=1${jo}`)
  await tab.click("Write a letter")
  await tab.type(" meet me at six")
  await tab.go(-2)
  await expect(note(tab), ["Dear Ann, meet me at six"])
  await tab.click("Night")
  await tab.reload()
  await expect(note(tab), ["Dear Ann, meet me at six"])
  await expect(() => tab.run(() => document.querySelector(":checked").parentNode.textContent), "Night")
})

await test("Back shows the latest game, with its tape and its hints", [], async browser => {
  const tab = await browser.open("/")
  await visit_afresh(tab, "/")
  await tab.click("Hint")
  await tab.play("Riffle", 4)
  await tab.click("Hint")
  await tab.go(-2)
  await expect(() => tab.figures(), "Pieces 5 Moves 1 Par 3")
  await tab.click("Hint")
  await tab.play("Cut", 3)
  await tab.play("Riffle", 2)
  await tab.reload()
  await tab.click("Send your result")
  await expect(() => tab.texts("dialog hgroup p"), ["3 moves and 2 hints, on a first try."])
})

// What a later visit does to the note, and to everything else.
async function replace_note(tab) {
  await tab.click("Write a letter")
  await tab.click("Shred it")
  await tab.click("Write another")
  await tab.click("Write another")
  await tab.type("Dear Ann,")
}

async function replace_games(tab) {
  await tab.click("Try again")
  await tab.play("Cut", 1)
  await tab.click("Numbers")
  await tab.visit(`/?later${jo}`)
  await tab.play("Reverse right", 3)
}

async function mend(tab) {
  await tab.visit("/")
  for (const [shuffle, gap] of [["Riffle", 4], ["Cut", 3], ["Riffle", 2]]) await tab.play(shuffle, gap)
}

async function write(tab) {
  await tab.visit("/#write")
  await tab.type(secret)
}

const screens = [
  ["the form", write, replace_note],
  ["a shredded note", tab => write(tab).then(() => tab.click("Shred it")), replace_note],
  ["a game", tab => mend(tab).then(() => tab.visit(`/${jo}`)).then(() => tab.click("Hint")), replace_games],
  ["the mailbag", tab => mend(tab).then(() => tab.click("Mailbag")), replace_games],
  ["the par solution", tab => mend(tab).then(() => tab.click("Watch the par solution")), replace_games],
]

const screen = tab => tab.run(() => [
  document.body.innerText,
  ...[...document.querySelectorAll("input, textarea, [aria-pressed]")].map(it => [it.value, it.checked, it.ariaPressed]),
])

// Chromium drops a sleeping page that's sent a message, but another browser may keep it.
async function open_keeping_pages(browser) {
  const tab = await browser.open()
  await tab.send("Page.enable")
  await tab.send("Page.addScriptToEvaluateOnNewDocument", { source: "BroadcastChannel.prototype.postMessage = () => {}" })
  return tab
}

for (const [name, steps, change] of screens) {
  await test(`a page that slept on ${name} wakes to what a reload shows`, [], async browser => {
    const tab = await open_keeping_pages(browser)
    await steps(tab)
    await tab.run(() => (window.has_slept = true))

    // Chromium keeps a page that has been played on if the tab goes by way of another site.
    if (change === replace_games) await tab.leave_site()
    await tab.visit("/?later")
    await change(tab)
    await tab.go(change === replace_games ? -3 : -2)
    await tab.settled()
    await expect(() => tab.run(() => window.has_slept), true, 0)
    const woken = await screen(tab)
    await tab.reload()
    await expect(() => screen(tab), woken)
  })
}

await test("a shredded note is cleared away each time that it has been replaced, and only then", [], async browser => {
  const tab = await open_keeping_pages(browser)
  await write(tab)
  await tab.run(() => (window.has_slept = true))
  for (const [i, is_replaced] of [true, true, false].entries()) {
    await tab.click("Shred it")
    await tab.visit(`/?later${i}#write`)
    if (is_replaced) await tab.type("!")
    await tab.go(-1)
    await tab.settled()
    await expect(() => tab.run(() => window.has_slept), true, 0)
    await expect(() => tab.texts("h1"), [is_replaced ? "Write a letter" : "Shredded!"], 0)
  }
})

await test("a page takes up the latest game each time that it wakes", [], async browser => {
  const tab = await browser.open("/")
  await tab.run(() => (window.has_slept = true))
  for (const [shuffle, gap, figures] of [["Riffle", 4, "Pieces 5 Moves 1 Par 3"], ["Cut", 3, "Pieces 4 Moves 2 Par 3"]]) {
    await visit_afresh(tab, "/")
    await tab.play(shuffle, gap)
    await tab.go(-2)
    await expect(() => tab.run(() => window.has_slept), true, 0)
    await expect(() => tab.figures(), figures)
  }
})
