#!/usr/bin/env node
// However a page sleeps, and whatever another tab does meanwhile, it wakes to show what that tab
// does, and changes nothing that's saved.
import assert from "node:assert/strict"
import { setTimeout as sleep } from "node:timers/promises"
import { withChromium } from "./support/chromium.mjs"
import { answer, answerTheRest, beginPaper, handIn, leaveSite, startPaper } from "./support/steps.mjs"

// Each puts the page to sleep, and returns a function that wakes it.
const sleeps = {
  cached: leaveSite,
  async frozen(tab) {
    await tab.send("Page.setWebLifecycleState", { state: "frozen" })
    return () => sleep(1000).then(() => tab.send("Page.setWebLifecycleState", { state: "active" }))
  },

  // Some browsers stop a tab, and give it no event to say so.
  async stopped(tab) {
    await tab.send("Debugger.enable")
    tab.run(() => { debugger })
    await sleep(1000)
    return () => tab.send("Debugger.disable")
  },
}

// Each gives what she does before the page sleeps, and then in another tab.
const histories = {
  "finishes the paper, and pins a question": {
    async meanwhile(tab) {
      await answerTheRest(tab)
      await handIn(tab)
      await tab.click("Pin question 1")
      await tab.pass(60)
    },
  },
  "answers more, and leaves the paper under way": { meanwhile: answerTheRest },
  "deletes the paper": {
    async meanwhile(tab) {
      await finishAndDelete(tab)
      await tab.pass(60)
      await tab.visit("/#paper-1")
      await tab.sees("This browser has no paper 1.")
    },
  },
  "starts another with its number, having been asked whether to hand in the first": {
    before: tab => tab.click("Hand in"),
    async meanwhile(tab) {
      await finishAndDelete(tab)
      await startPaper(tab, 10)
      await tab.pass(60)
      await tab.sees("9:00")
    },
  },
  "sits the paper that the page was about to start": {
    async before(tab) {
      await handIn(tab)
      await tab.click("Next paper")
    },
    async meanwhile(tab) {
      await tab.visit("/")
      await startPaper(tab, 1)
      await answer(tab, 1)
      await handIn(tab)
      await tab.click("Next paper")
      await tab.sees("Paper 3")
    },
  },
}

async function finishAndDelete(tab) {
  await answerTheRest(tab)
  await handIn(tab)
  for (const label of ["Progress", "Delete paper 1", "Delete"]) await tab.click(label)
  await tab.sees("Your papers will be listed here")
}

// She presses a button on the old screen at the very moment that the page wakes.
function pressOnWaking() {
  const press = () => [...document.querySelectorAll("button")]
    .find(it => ["B wrong", "Start the clock"].includes(it.textContent.trim()))
    ?.click()
  document.addEventListener("resume", press, { once: true })
}

// The clock stands still, so even the timer should stay as it is.
async function allThatIsSaved() {
  const resultOf = request => new Promise(done => { request.onsuccess = () => done(request.result) })
  const keys = Object.keys(localStorage).filter(key => !key.startsWith("stet:")).sort()
  const saved = keys.map(key => localStorage.getItem(key))
  for (const { name } of await indexedDB.databases()) {
    const database = await resultOf(indexedDB.open(name))
    for (const store of database.objectStoreNames) {
      for (const value of await resultOf(database.transaction(store).objectStore(store).getAll())) {
        saved.push(JSON.stringify(value))
      }
    }
    database.close()
  }
  return saved
}

async function check(browser, putToSleep, { before, meanwhile }) {
  const tab = await beginPaper(browser)
  await before?.(tab)
  await tab.hasSaved()
  await tab.run(pressOnWaking)
  const wake = await putToSleep(tab)

  const other = await browser.openTab()
  await meanwhile(other)
  await other.hasSaved()
  await sleep(1000)
  const screen = await other.run(() => document.body.innerText)
  const saved = await other.run(allThatIsSaved)

  await wake()
  await tab.until(screen => document.body.innerText === screen, screen)
  await tab.hasSaved()
  assert.deepEqual(await other.run(allThatIsSaved), saved)
}

const failures = []
await withChromium(async newBrowser => {
  for (const [name, history] of Object.entries(histories)) {
    await Promise.all(Object.entries(sleeps).map(async ([how, putToSleep]) => {
      const browser = await newBrowser()
      await check(browser, putToSleep, history).catch(error => {
        failures.push(`${how}: ${name}`)
        console.error(`${how}: ${name}: ${error.message}`)
      })
      await browser.close()
    }))
  }
})
assert.deepEqual(failures, [])
