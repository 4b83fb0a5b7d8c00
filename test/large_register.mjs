#!/usr/bin/env node
// Takes a large register through the built page, and prints how long each step took. It also tries
// what a page test can't, since that waits for every save: a reload or a second tab during one.
import assert from "node:assert/strict"
import fs from "node:fs"
import { until, withSite } from "./parts/chromium.mjs"

const range = (first, count) => Array.from({ length: count }, (_, at) => first + at)
const cards = range(101, 100), operations = range(1, 20), firstSpare = 100_001

// 100 workers each sew 20 tickets a day, of 24 pieces at Tk 1.25, on 26 days a month. The old months
// have been paid and cleared out, the next has been paid, and any after that haven't. It's laid out
// as the version before corrections saved it.
function largeRegister({ oldMonths, unpaidMonths }) {
  const months = range(0, oldMonths + 1 + unpaidMonths).map(month =>
    range(1, 26).map(day => new Date(Date.UTC(2022, month, day)).toISOString().slice(0, 10)))
  const shiftsIn = days => days.flatMap(day => cards.map(worker => ({ worker, day })))
  const oldDays = months.slice(0, oldMonths).flat(), cleared = shiftsIn(oldDays)
  const bundle = (cut_on, tickets) => ({ style: 1, label: { pieces: 24, cut_on }, tickets })
  const from = value => ({ changes: { [months[0][0]]: value } })

  let last_id = 1
  const sewn = shiftsIn(months.slice(oldMonths).flat()).map((shift, at) => {
    const isPaid = months[oldMonths].includes(shift.day)
    const payment = isPaid ? { run: oldMonths + 1, rate: 1.25 } : undefined
    const entry = { ...shift, work: "sewing", claimed: 24, allowed: 24, payment }
    const tickets = operations.map(number => [number, { entries: [{ id: ++last_id, ...entry }] }])
    return [cleared.length + at + 1, bundle(shift.day, tickets)]
  })

  return {
    workers: cards.map(card => [card, { name: `Worker ${card}` }]),
    styles: [[1, {
      code: "SH-1",
      name: "Shirt",
      last_number: operations.length,
      operations: operations.map(number =>
        ({ number, name: `Step ${number}`, rates: from({ sewing: 1.25, repair: 0.5 }) })),
    }]],
    bundles: [...sewn, ...range(firstSpare, 30).map(it => [it, bundle(months[0][0], [])])],
    minimums: from(480),
    present: cleared,
    runs: months.slice(0, oldMonths + 1).map(days => ({
      paid_on: days.at(-1),
      through: days.at(-1),
      days: shiftsIn(days).map(shift => [shift, { minimum: 480, earned: 600, top_up: 0 }]),
      held: [],
    })),
    retired: range(1, cleared.length),
    cleared_runs: oldMonths,
    cleared_work: operations.map(operation => [{ style: 1, operation, work: "sewing" }, oldDays]),
    last_id,
  }
}

async function timed(step, work) {
  const start = Date.now()
  await work()
  console.log(`${step}: ${((Date.now() - start) / 1000).toFixed(1)} s`)
}

async function restore(browser, file) {
  const tab = await browser.openTab()
  await tab.visit("/", "Latest tickets")
  await tab.click("button", "Backup")
  await tab.see("Restore a backup")
  await timed("Restoring", async () => {
    await tab.chooseFile(file)
    await tab.see("Restore this backup?")
    await tab.click("dialog button", "Replace")
    await tab.see("Step ")
  })

  return tab
}

async function slipsOfLatestRun(tab) {
  await tab.visit("/pay/38", "Pay run 38")
  assert.equal((await tab.texts(".stats dd"))[0], "Tk 15,60,000.00")
  await tab.visit("/pay/38?show=all", "Worker 200")
  return tab.texts(".slip")
}

const stack = at => range(firstSpare + at * 10, 10).map(number => `${number}-01`)

async function openDesk(tab) {
  await tab.visit("/", "Latest tickets")
  await tab.click("form input[role=combobox]")
  await tab.type(["101"])
  await tab.see("Tk 480.00 minimum")
}

async function seeEntered(tab, tickets) {
  const entered = async () => (await tab.texts(".claims .code")).sort()
  await until(`${tickets.length} tickets`, async () => (await entered()).length >= tickets.length)
  assert.deepEqual(await entered(), tickets)
}

await withSite(process.env.SITE, async (startBrowser, folder) => {
  const register = largeRegister({ oldMonths: 36, unpaidMonths: 1 })
  fs.writeFileSync(`${folder}/large.json`, JSON.stringify({ register }))
  const office = await startBrowser(), tab = await restore(office, `${folder}/large.json`)
  await timed("Opening", () => tab.visit("/", "Latest tickets"))
  assert.deepEqual(await tab.texts(".notice"), [])

  await timed("The draft", () => tab.click("nav a", "Pay").then(() => tab.see("Next pay run")))
  await tab.click("button", "Record as paid")
  await tab.see("Pay Tk 15,60,000.00 to 100 workers?")
  await timed("Recording", async () => {
    await tab.click("dialog button", "Pay")
    await tab.see("Cancel this run")
  })

  const slips = await slipsOfLatestRun(tab)
  assert.equal(slips.length, 100)

  await openDesk(tab)
  await timed("Ten scans", () => tab.type(stack(0)).then(() => seeEntered(tab, stack(0))))
  await openDesk(tab)
  await seeEntered(tab, stack(0))

  await tab.click("button", "Backup")
  await tab.see("Download a backup")
  await timed("Backing up", () => tab.click("button", "Download a backup").then(office.download))
  const backup = await office.download()
  console.log(`The backup has ${(fs.statSync(backup).size / 1e6).toFixed()} MB.`)
  assert.deepEqual(await slipsOfLatestRun(await restore(await startBrowser(), backup)), slips)

  const tabs = [tab, await office.openTab()], all = [0, 1, 2].flatMap(stack)
  for (const it of tabs) await openDesk(it)
  await Promise.all(tabs.map((it, at) => it.type(stack(at + 1))))
  for (const it of tabs) await seeEntered(it, all)
  await openDesk(tab)
  await seeEntered(tab, all)
})

// Case 8 of "Corrections after payday": a raise over a whole month that has been paid.
await withSite(process.env.SITE, async (startBrowser, folder) => {
  const register = largeRegister({ oldMonths: 0, unpaidMonths: 0 })
  fs.writeFileSync(`${folder}/month.json`, JSON.stringify({ register }))
  const tab = await restore(await startBrowser(), `${folder}/month.json`)
  const slipsOfRun = async run => {
    await tab.visit(`/pay/${run}?show=all`, "Worker 200")
    return tab.texts(".slip")
  }

  const firstSlips = await slipsOfRun(1)
  assert.deepEqual(await tab.texts(".slip .total dd"), cards.map(() => "Tk 15,600.00"))

  await tab.visit("/styles/1", "Step 20")
  await tab.click("[aria-label='Rates for Step 1']")
  await tab.see("Set rate")
  await tab.fill("dialog [name=sewing]", "1.30")
  await tab.fill("dialog [name=from]", "2022-01-01")
  await timed("Asking about a raise", async () => {
    await tab.click("button", "Set rate")
    await tab.see("Raise 2,600 paid claims by Tk 3,120.00?")
  })

  await timed("Raising", () => tab.click("dialog button", "Raise").then(() => tab.see("Tk 25.05")))
  await timed("The draft", () => tab.click("nav a", "Pay").then(() => tab.see("Next pay run")))
  await tab.click("button", "Record as paid")
  await tab.see("Pay Tk 3,120.00 to 100 workers?")
  await timed("Recording", async () => {
    await tab.click("dialog button", "Pay")
    await tab.see("Cancel this run")
  })

  await slipsOfRun(2)
  assert.deepEqual(await tab.texts(".slip .total dd"), cards.map(() => "Tk 31.20"))
  assert.deepEqual(await slipsOfRun(1), firstSlips)
})
