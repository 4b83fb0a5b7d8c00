#!/usr/bin/env node
// Takes a large register through the built page, and prints how long each step took.
import assert from "node:assert/strict"
import fs from "node:fs"
import { withSite } from "./parts/chromium.mjs"
import { largeRegister, restore, timed } from "./parts/factory.mjs"

async function slipsOfLatestRun(tab) {
  await tab.visit("/pay/38", "Pay run 38")
  assert.equal((await tab.texts(".stats dd"))[0], "Tk 15,60,000.00")
  await tab.visit("/pay/38?show=all", "Worker 200")
  return tab.texts(".slip")
}

await withSite(process.env.SITE, async (startBrowser, folder) => {
  const register = largeRegister({ oldMonths: 36, unpaidMonths: 1 })
  fs.writeFileSync(`${folder}/large.json`, JSON.stringify({ register }))
  const office = await startBrowser(), tab = await restore(office, `${folder}/large.json`)
  await timed("Opening", () => tab.visit("/", "Latest tickets"))
  assert.deepEqual(await tab.texts(".notice"), [])

  await timed("The draft", () => tab.click("nav a", "Pay").then(() => tab.see("Next pay run")))
  await tab.click("button", "Record as paid")
  await tab.see("Pay Tk 15,60,000.00 to 100 workers?")
  await timed("Recording", async () => {
    await tab.click("dialog button", "Pay")
    await tab.see("Cancel this run")
  })

  const slips = await slipsOfLatestRun(tab)
  assert.equal(slips.length, 100)

  await tab.click("button", "Backup")
  await tab.see("Download a backup")
  await timed("Backing up", () => tab.click("button", "Download a backup").then(office.download))
  const backup = await office.download()
  console.log(`The backup has ${(fs.statSync(backup).size / 1e6).toFixed()} MB.`)
  assert.deepEqual(await slipsOfLatestRun(await restore(await startBrowser(), backup)), slips)
})
