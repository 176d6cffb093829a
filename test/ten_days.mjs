#!/usr/bin/env node
// Ten days are ended four seconds apart, and the browser is killed nine seconds after the last.
import { expectSoon, launch, newProfile, sleep } from "./support/chromium.mjs"

const profile = newProfile()
const first = launch(profile)
const tab = await first.open()
for (let day = 1; day <= 10; day++) {
  await tab.click("#end-day")
  await sleep(day < 10 ? 4000 : 9000)
}
await first.kill()

const second = launch(profile)
const reopened = await second.open()
await expectSoon(() => reopened.text("#today, #purse, .mishap"), "Day 11 of 14 | £70")
await second.quit()
