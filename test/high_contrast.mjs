#!/usr/bin/env node
// In light and dark high contrast, all of the page's words can be read, whatever is pressed. A picked
// tag is as easy to read as any other, and looks picked.
import { deepStrictEqual, ok } from "node:assert"
import { expectSoon, launch, newProfile, sleep } from "./support/chromium.mjs"

// Runs in the page, and gives the WCAG contrast of each match's own words with what's behind them.
function contrasts(selector) {
  const blend = (below, color) => {
    const [red, green, blue, alpha = 1] = color.match(/[\d.]+/g).map(Number)
    return [red, green, blue].map((part, i) => part * alpha + below[i] * (1 - alpha))
  }
  const behind = element =>
    element ? blend(behind(element.parentElement), getComputedStyle(element).backgroundColor) : [255, 255, 255]
  const linear = part => (part <= 10 ? part / 3294.6 : ((part / 255 + 0.055) / 1.055) ** 2.4)
  const light = ([red, green, blue]) => 0.2126 * linear(red) + 0.7152 * linear(green) + 0.0722 * linear(blue) + 0.05

  return [...document.querySelectorAll(selector)].flatMap(element => {
    const words = [...element.childNodes].filter(node => node instanceof Text).map(node => node.data).join("")
    if (!words.trim() || !element.checkVisibility()) return []
    const paper = behind(element)
    const ratio = light(blend(paper, getComputedStyle(element).color)) / light(paper)
    return [{ words, contrast: Math.round(Math.max(ratio, 1 / ratio)) }]
  })
}

async function contrastsOf(tab, selector) {
  await sleep(500) // Colors take a moment to change.
  return tab.run(`(${contrasts})(${JSON.stringify(selector)})`)
}

const edgeOf = (tab, selector) =>
  tab.run(`parseFloat(getComputedStyle(document.querySelector("${selector}")).borderLeftWidth)`)

async function checkPickedTags(tab) {
  const figures = ":is(#tag-vicar-past, #tag-baker-past) *"
  const unpicked = await contrastsOf(tab, figures)
  deepStrictEqual(unpicked.map(it => it.words), ["£6", "1", "£6", "2"])
  await tab.click("#tag-vicar-past")
  await tab.click("#tag-baker-past")
  await expectSoon(() => tab.text("#pay"), "Pay £12")
  deepStrictEqual(await contrastsOf(tab, figures), unpicked)
  for (const tag of ["#tag-vicar-past", "#tag-baker-past"]) {
    ok((await edgeOf(tab, tag)) >= 3 * (await edgeOf(tab, "#tag-ned-past")), `${tag} looks picked`)
  }
}

// Plays on to the fête, and on the way presses each kind of button that stays pressed.
async function checkEveryScreen(tab) {
  const faint = new Set()
  async function visit(...clicks) {
    for (const target of clicks) await tab.click(target)
    for (const { words, contrast } of await contrastsOf(tab, "body :not(svg *)")) {
      if (contrast < 7) faint.add(words)
    }
  }

  const [night, close] = ["#end-day", "dialog [aria-label=Close]"]
  const folder = position => `nav > :nth-child(${position})`
  await visit()
  await visit("#pay", night, "#tag-major-shopping", "#tag-lady-shopping", "#pay", night)
  await visit("#tag-ned-alibi", "#tag-postmistress-alibi", "#pay", night)
  await visit("#tag-vicar-grudge", "#tag-baker-grudge", "#pay", night)
  await visit(folder(2), "dialog [aria-label^='Party line']")
  await visit(close, "#suspect-ned button", "#tag-ned-shed", "#tag-ned-past")
  await visit(folder(1), "dialog [aria-label='Accuse Old Ned']")
  for (const position of [3, 4, 5]) await visit(close, folder(position))
  await visit(close, ...Array(10).fill(night))
  await visit("#cold-warning button")
  deepStrictEqual([...faint], [])
}

for (const scheme of ["light", "dark"]) {
  const browser = launch(newProfile())
  const tab = await browser.open()
  await tab.send("Emulation.setEmulatedMedia", {
    features: [{ name: "forced-colors", value: "active" }, { name: "prefers-color-scheme", value: scheme }],
  })
  await checkPickedTags(tab)
  await checkEveryScreen(tab)
  await browser.quit()
}
