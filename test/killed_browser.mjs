#!/usr/bin/env node
// Kills a real browser two seconds after a change, and reads what the page comes back with.
import assert from "node:assert/strict"
import { describe, test } from "node:test"
import { setTimeout as sleep } from "node:timers/promises"
import { Browser, serve } from "./support/browser.mjs"

const site = await serve(process.env.SITE)

// The player beat Silas by 84 to 58.
const wonGame = {
  valley_number: 99999,
  rival: "silas",
  hinted_turns: [0, 22],
  moves: [
    [5, 11, 19, 20, 12, 6], [16, 24, 32, 23], [44, 37, 36, 28], [31, 39, 38],
    [38, 45, 51, 57, 52, 53, 59], [52, 53, 47], [30, 39, 46, 53, 47], [41, 49, 55, 60, 59],
    [], [55, 49, 48, 54], [38, 30, 31, 32, 23, 16], [15, 23, 16],
    [20, 21, 14, 22, 15, 16], [14, 15, 9, 4, 3], [3, 2, 7, 14, 21], [14, 13, 6, 1, 7, 2],
    [6, 13, 20, 28], [14, 21, 20, 28], [29, 37, 45, 52], [45, 37, 38, 39],
    [28, 29, 37, 45, 52], [58, 53, 52, 57, 51], [58, 59, 60, 54, 48, 47, 46, 45], [53, 52, 51, 56],
  ],
}

// Opens the page in a browser that has these values on its disk, from an earlier release.
async function openWith(context, saved) {
  const browser = new Browser()
  context.after(() => browser.discard())
  await browser.launch()
  await browser.visit(site + "empty")
  await browser.run(
    saved => Object.entries(saved).forEach(([key, value]) => localStorage[key] = JSON.stringify(value)),
    { "shadow-tax-knows-rules": true, ...saved },
  )

  await browser.quit()
  await browser.launch()
  await browser.visit(site)
  return browser
}

async function killAndRestart(browser) {
  await sleep(2000)
  await browser.kill()
  await browser.launch()
}

async function killAndReopen(browser) {
  await killAndRestart(browser)
  await browser.visit(site)
}

// Runs in the page. IndexedDB answers nothing until `wakeDisk` is called, as on a very slow disk.
function holdDisk() {
  const awake = new Promise(resolve => { window.wakeDisk = resolve })
  const open = indexedDB.open.bind(indexedDB)
  indexedDB.open = (...args) => {
    const request = open(...args)
    request.addEventListener("success", event => {
      event.stopImmediatePropagation()
      awake.then(() => request.dispatchEvent(new Event("success")))
    }, { once: true })

    return request
  }
}

function waitFor(browser, text) {
  return browser.until(text => document.body.innerText.includes(text), text)
}

function waitForGranny(browser) {
  return browser.until(() => document.querySelector(".purse.rival .name").textContent === "Granny")
}

async function badges(browser) {
  await browser.click("New game")
  await waitFor(browser, "Who farms next door?")
  return browser.texts(".rivals label:has(.badge) b")
}

describe("a browser that's killed", { concurrency: true }, () => {
  test("keeps a hint and sixteen turns", async context => {
    const browser = await openWith(context, {})
    await browser.click("Hint (3)")
    for (let turn = 3; turn <= 17; turn += 2) {
      await browser.click("Pass")
      await waitFor(browser, `Turn ${turn} of 24`)
    }

    const rows = await browser.texts(".ledger tbody tr")
    assert.equal(rows.length, 16)
    await killAndReopen(browser)
    await waitFor(browser, "Turn 17 of 24")
    assert.deepEqual(await browser.texts(".ledger tbody tr"), rows)
    await waitFor(browser, "Hint (2)")
  })

  test("keeps a second try, and the first one's badge", async context => {
    const browser = await openWith(context, { "shadow-tax": wonGame })
    await browser.click("Look back")
    await browser.click("Try again from here")
    await browser.click("Try again")
    await killAndReopen(browser)
    for (const text of ["Turn 9 of 24", "Second try", "Hint (2)"]) await waitFor(browser, text)
    assert.deepEqual(await browser.texts(".purse .coins"), ["40", "2"])
    assert.deepEqual(await badges(browser), ["Silas"])
  })

  test("keeps a win and its badge, beside an earlier release's", async context => {
    const lastTurn = { ...wonGame, moves: wonGame.moves.slice(0, 23) }
    const browser = await openWith(context, { "shadow-tax": lastTurn, "shadow-tax-beaten": ["maud"] })
    await browser.click("Play again")
    await browser.click("Granny")
    await browser.click("Start")
    await killAndReopen(browser)
    await waitForGranny(browser)
    assert.deepEqual(await badges(browser), ["Maud", "Silas"])
  })

  for (const ending of ["the disk answers", "it's killed again"]) {
    test(`keeps a new game, though the older one is played on until ${ending}`, async context => {
      const browser = await openWith(context, { "shadow-tax": { valley_number: 7, moves: [[], []] } })
      await browser.click("New game")
      await browser.click("Granny")
      await browser.click("Start")
      await killAndRestart(browser)
      await browser.send("Page.enable")
      await browser.send("Page.addScriptToEvaluateOnNewDocument", { source: `(${holdDisk})()` })
      await browser.visit(site)
      await browser.click("Pass")

      // By then the rival has answered, and Chromium has written both moves to its disk.
      await sleep(6000)
      if (ending === "the disk answers") await browser.run(() => wakeDisk())
      else await killAndReopen(browser)
      await waitForGranny(browser)
    })
  }
})
