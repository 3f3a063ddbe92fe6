#!/usr/bin/env node
// Has the browser refuse to copy a link, which a page test can't.
import { expect, test } from "./chromium.mjs"

const secret = "The ring is in the piano"

await test("a note is kept if the browser won't copy its link", [], async browser => {
  const tab = await browser.open("/#write")
  await tab.type(secret)
  await tab.click("Shred it")
  await tab.run(() => {
    navigator.clipboard.writeText = () => Promise.reject(new DOMException("Refused.", "NotAllowedError"))
  })
  await tab.click("Copy the link")
  await expect(() => tab.texts(".copied"), ["This browser wouldn’t copy it, so select the link and copy it yourself."])
  await tab.click("Write another")
  await expect(() => tab.texts("dialog h2"), ["Give up this note?"])
  await tab.click("Cancel")
  await tab.reload()
  await expect(() => tab.texts("textarea"), [secret])
})
