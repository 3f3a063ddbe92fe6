#!/usr/bin/env node
// Opens links in several tabs at once. Each tab has its own copy of storage, which lags a little.
import { setTimeout as sleep } from "node:timers/promises"
import { expect, test } from "./chromium.mjs"

// Cy's, Bo's and Dee's, for Aunt Bea's letter.
const results = [
  "/#result=AAAABAXrcZA5nHu5CFYPswjwykEsTfbdLmOiCM84W5aBZMjdPz3Z9ZfhDehhYEeC288gAmENpIjH_HGl4nE7YpAl9B4UNjaTRvTkFb-j4iXUY4aHaDy0dJKN2RjCCURcq63A1CdMytiBO-sACOhvA5UrMJofpI4FwL8RzQoIu4M",
  "/#result=AAAABAXrcZA5nHu7CFYPswjwykEsTfbdLmOiCM84W5aBZMjdPz3Z9ZfhDehhYEeC288gAmENpIjH_HGl4nE7YpAl9B4UNjaTRvTkFb-j4iXUY4aHaDy0dJKN2RjCCURcq63A1CdMytiBO-sACOhvA5UrMJofpI8T16UUxdzxGQga",
  "/#result=AAAABAXqcZA5nHu5CFYPswjwykEsTfbdLmOiCM84W5aBZMjdPz3Z9ZfhDehhYEeC288gAmENpIjH_HGl4nE7YpAl9B4UNjaTRvTkFb-j4iXUY4aHaDy0dJKN2RjCCURcq63A1CdMytiBO-sACOhvA5UrMJofpIkZoKkb2tukCRSyOg",
]

// Jo's and Max's.
const letters = [
  "/#letter=GF0X4InbQudc9shCPgwMWIXqwOiFAFx5rSVn",
  "/#letter=2ErMDbIMrlFwFXacz4W7-rekzLNjcF5xS0d7zM3S3g",
]

async function open_together(browser, addresses, apart) {
  const tabs = await Promise.all(addresses.map(() => browser.open()))
  await Promise.all(tabs.map((tab, i) => sleep(i * apart).then(() => tab.visit(addresses[i]))))
  return tabs
}

async function expect_after_reload(tab, selector, right) {
  await expect(() => tab.reload().then(() => tab.texts(selector)), right)
}

for (const apart of [0, 20]) {
  await test(`results that are opened ${apart} ms apart are kept until they're removed`, [], async browser => {
    const tabs = await open_together(browser, results, apart)
    await expect_after_reload(tabs[0], ".line .name", ["Cy", "Dee", "Bo"])
    await tabs[0].click("Remove: Bo’s result")
    await tabs[0].click("Remove")
    for (const tab of tabs) await expect_after_reload(tab, ".line .name", ["Cy", "Dee"])
  })
}

await test("letters that are opened together are kept until they're thrown away", [], async browser => {
  const [jo] = await open_together(browser, letters, 0)
  const friends = "[aria-label='From your friends'] strong"
  await jo.click("Mailbag")
  await expect(async () => (await jo.texts(friends)).sort(), ["A letter from Jo", "A letter from Max"])
  await jo.click("Throw away: A letter from Max")
  await jo.click("Throw away")
  await expect_after_reload(jo, friends, ["A letter from Jo"])
})
