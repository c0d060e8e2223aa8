// Steps for the scripts to share.
import assert from "node:assert/strict"
import { setTimeout as sleep } from "node:timers/promises"

// On a bank of 30, she starts a paper of four in one minute, and gets the first right.
export async function beginPaper(browser) {
  const questions = Array.from({ length: 30 }, (_, i) => `Law ${i}?\n*A) right\nB) wrong`)
  const tab = await browser.openTab()
  await tab.visit("/#bank")
  await tab.type("Questions to add", `# Law (100%)\n\n${questions.join("\n\n")}`)
  await tab.click("Add to the bank")
  await startPaper(tab, 1)
  await answer(tab, 1)
  await tab.hasSaved()
  return tab
}

export async function startPaper(tab, minutes) {
  await tab.click("Next paper")
  await tab.type("Questions", "4")
  await tab.type("Minutes", `${minutes}`)
  await tab.click("Start the clock")
  await tab.sees("0 of 4 answered")
}

export async function answer(tab, count) {
  await tab.click("A right")
  await tab.sees(`${count} of 4 answered`)
}

// Opens the page by its address, four seconds on, and gets the other three right.
export async function answerTheRest(tab) {
  await tab.visit("/#paper-1")
  await tab.sees("1 of 4 answered")
  await tab.pass(4)
  for (const number of [2, 3, 4]) {
    await tab.click(`Question ${number}, unseen`)
    await answer(tab, number)
  }
}

export async function handIn(tab) {
  await tab.click("Hand in")
  await tab.click("Hand it in")
  await tab.sees("Handed in after")
}

// Returns a function that goes Back to the page, which has to come from the back/forward cache.
export async function leaveSite(tab) {
  await tab.run(() => { window.wasLeft = true })
  const { currentIndex, entries } = await tab.send("Page.getNavigationHistory")
  await tab.visit("/elsewhere.html")
  return async () => {
    // Its next tick is then overdue.
    await sleep(1000)
    await tab.send("Page.navigateToHistoryEntry", { entryId: entries[currentIndex].id })
    await tab.until(() => document.querySelector("main") !== null)
    assert(await tab.run(() => window.wasLeft), "the page was loaded again, and not kept")
  }
}
