#!/usr/bin/env node
// She leaves a paper for another site, and comes Back to it once its time is over.
import assert from "node:assert/strict"
import { withChromium } from "./support/chromium.mjs"
import { answerTheRest, beginPaper, handIn, leaveSite, startPaper } from "./support/steps.mjs"

async function handInAndPin(tab) {
  await answerTheRest(tab)
  await handIn(tab)
  await tab.click("Pin question 1")
}

async function seesReport(tab, texts) {
  for (const text of texts) await tab.sees(text)
  await tab.reload()
  for (const text of texts) await tab.sees(text)
}

async function seesNoPaper(tab) {
  await tab.sees("This browser has no paper 1.")
  await tab.reload()
  await tab.click("Progress")
  await tab.sees("Your papers will be listed here once you've sat one.")
}

const seesHandedIn = tab => seesReport(tab, ["Handed in after 0:04 of 1:00.", "4 of 4", "Pinned"])

const cases = {
  "a paper that was handed in from a new tab": { meanwhile: handInAndPin, then: seesHandedIn },
  "a paper that was handed in from the same tab": {
    isSameTab: true,
    meanwhile: handInAndPin,
    then: seesHandedIn,
  },
  "a paper that the bell ended": {
    async meanwhile(tab) {
      await answerTheRest(tab)
      await tab.pass(56)
      await tab.sees("The time ran out")
    },
    then: tab => seesReport(tab, ["The time ran out at 1:00.", "4 of 4"]),
  },
  "a paper that was deleted": {
    async meanwhile(tab) {
      await handInAndPin(tab)
      for (const label of ["Progress", "Delete paper 1", "Delete"]) await tab.click(label)
      await tab.sees("Your papers will be listed here")
    },
    then: seesNoPaper,
  },
  "a paper from before she started over": {
    async meanwhile(tab) {
      await handInAndPin(tab)
      for (const label of ["Question bank", "Start over", "Erase everything"]) await tab.click(label)
      await tab.until(() => !document.body.innerText.includes("Start over"))
    },
    then: seesNoPaper,
  },
  "a second paper": {
    async meanwhile(tab) {
      await handInAndPin(tab)
      await startPaper(tab, 10)
      await tab.pass(4)
      await tab.sees("9:56")
    },
    async then(tab) {
      await tab.sees("8:56")
      await handIn(tab)
      await tab.sees("Time away: 1:00,")
      await tab.visit("/#paper-1")
      await seesReport(tab, ["Handed in after 0:04 of 1:00.", "4 of 4"])
    },
  },
  "a paper that she never opened afresh": {
    isSameTab: true,
    meanwhile: async () => {},
    then: tab => seesReport(tab, ["The time ran out at 1:00.", "1 of 4", "Time away: 1:00,"]),
  },
}

const failures = []
await withChromium(async newBrowser => {
  for (const [name, { isSameTab, meanwhile, then }] of Object.entries(cases)) {
    const browser = await newBrowser()
    try {
      const tab = await beginPaper(browser)
      const goBack = await leaveSite(tab)
      const other = isSameTab ? tab : await browser.openTab()
      await meanwhile(other)
      await other.hasSaved()
      await other.visit("/elsewhere.html")
      await other.pass(60)
      await goBack()
      await then(tab)
    } catch (error) {
      failures.push(name)
      console.error(`${name}: ${error.message}`)
    }
    await browser.close()
  }
})
assert.deepEqual(failures, [])
