#!/usr/bin/env node
// A raise over a whole month that has been paid.
import assert from "node:assert/strict"
import fs from "node:fs"
import { withSite } from "./parts/chromium.mjs"
import { cards, largeRegister, restore, timed } from "./parts/factory.mjs"

await withSite(process.env.SITE, async (startBrowser, folder) => {
  const register = largeRegister({ oldMonths: 0, unpaidMonths: 0 })
  fs.writeFileSync(`${folder}/month.json`, JSON.stringify({ register }))
  const tab = await restore(await startBrowser(), `${folder}/month.json`)
  const slipsOfRun = async run => {
    await tab.visit(`/pay/${run}?show=all`, "Worker 200")
    return tab.texts(".slip")
  }

  const firstSlips = await slipsOfRun(1)
  assert.deepEqual(await tab.texts(".slip .total dd"), cards.map(() => "Tk 15,600.00"))

  await tab.visit("/styles/1", "Step 20")
  await tab.click("[aria-label='Rates for Step 1']")
  await tab.see("Set rate")
  await tab.fill("dialog [name=sewing]", "1.30")
  await tab.fill("dialog [name=from]", "2022-01-01")
  await timed("Asking about a raise", async () => {
    await tab.click("button", "Set rate")
    await tab.see("Raise 2,600 paid claims by Tk 3,120.00?")
  })

  await timed("Raising", () => tab.click("dialog button", "Raise").then(() => tab.see("Tk 25.05")))
  await timed("The draft", () => tab.click("nav a", "Pay").then(() => tab.see("Next pay run")))
  await tab.click("button", "Record as paid")
  await tab.see("Pay Tk 3,120.00 to 100 workers?")
  await timed("Recording", async () => {
    await tab.click("dialog button", "Pay")
    await tab.see("Cancel this run")
  })

  await slipsOfRun(2)
  assert.deepEqual(await tab.texts(".slip .total dd"), cards.map(() => "Tk 31.20"))
  assert.deepEqual(await slipsOfRun(1), firstSlips)
})
