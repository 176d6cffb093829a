#!/usr/bin/env node
// The mole is Lady Fitch in season 1 and Miss Pym in season 2. On day 1, the six photographs have the
// same markup and the same styles in both, on the board and in the folder, so none singles out the mole.
import { deepStrictEqual } from "node:assert"
import { expectSoon, launch, newProfile } from "./support/chromium.mjs"

// Runs in the page, and gives each match's markup, and every style of all that's in it.
async function drawings(selector) {
  await Promise.allSettled(document.getAnimations().map(animation => animation.finished))
  const styles = element => [null, "::before", "::after"].map(part => {
    const style = getComputedStyle(element, part)
    return Object.fromEntries([...style].map(name => [name, style.getPropertyValue(name)]))
  })

  return [...document.querySelectorAll(selector)].map(photograph => ({
    markup: photograph.outerHTML,
    styles: [photograph, ...photograph.querySelectorAll("*")].map(styles),
  }))
}

async function photographs(tab, season) {
  await expectSoon(() => tab.text("#today, nav > :last-child"), `Day 1 of 14 | Season ${season}`)
  const onBoard = await tab.run(`(${drawings})(".suspect")`)
  await tab.click("nav > :first-child")
  await expectSoon(() => tab.text("dialog h2"), "The mole")
  const inFolder = await tab.run(`(${drawings})(".lineup > li")`)
  await tab.click("dialog [aria-label=Close]")
  deepStrictEqual([onBoard.length, inFolder.length], [6, 6])
  return [...onBoard, ...inFolder]
}

const browser = launch(newProfile())
const tab = await browser.open()
const first = await photographs(tab, 1)
await tab.click("nav > :last-child")
await tab.click("dialog footer button")
const second = await photographs(tab, 2)
for (const [index, photograph] of first.entries()) deepStrictEqual(second[index], photograph)
await browser.quit()
