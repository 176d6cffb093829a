#!/usr/bin/env node
// Whatever was saved at first, and whatever was done last, a killed browser reopens on the game
// that it showed, with no message.
import { deepStrictEqual } from "node:assert"
import { expectSoon, launch, newProfile, sleep } from "./support/chromium.mjs"

const figures = "#today, #purse, nav > :last-child, .mishap"

// What an earlier page had left in storage, and the day and purse that it opens on.
const beginnings = [
  [null, 1, 40],
  [`{"season":1,"moves":["end_day","end_day","end_day"]}`, 4, 49],
  ["oops", 1, 40],
]

for (const [earlierSave, day, purse] of beginnings) {
  const profile = newProfile()
  let browser = launch(profile)
  if (earlierSave !== null) {
    const icon = await browser.open("/icon.svg")
    await icon.run(`localStorage.setItem("game", ${JSON.stringify(earlierSave)})`)
    await browser.quit()
    browser = launch(profile)
  }

  let tab = await browser.open()
  for (const [clicks, expected] of [
    [["#end-day"], `Day ${day + 1} of 14 | £${purse + 3} | Season 1`],
    [["#tag-ned-shed", "#pay"], `Day ${day + 1} of 14 | £${purse - 2} | Season 1`],
    [["nav > :last-child", "dialog footer button"], "Day 1 of 14 | £40 | Season 2"],
  ]) {
    for (const target of clicks) await tab.click(target)
    await expectSoon(() => tab.text(figures), expected)

    // Chromium takes at least five seconds to put its local storage on disk.
    await sleep(2000)
    await browser.kill()
    browser = launch(profile)
    tab = await browser.open()
    await expectSoon(() => tab.text(figures), expected)
    await sleep(300)
    deepStrictEqual(await tab.text(figures), expected)
  }

  await browser.quit()
}
