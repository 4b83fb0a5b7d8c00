#!/usr/bin/env node
// Scans into a large register in the built page. It tries what a page test can't, since that waits
// for every save: a reload or a second tab during one.
import assert from "node:assert/strict"
import fs from "node:fs"
import { until, withSite } from "./parts/chromium.mjs"
import { firstSpare, largeRegister, range, restore, timed } from "./parts/factory.mjs"

const stack = at => range(firstSpare + at * 10, 10).map(number => `${number}-01`)

async function openDesk(tab) {
  await tab.visit("/", "Latest tickets")
  await tab.click("form input[role=combobox]")
  await tab.type(["worker 101"])
  await tab.see("Tk 480.00 minimum")
}

async function seeEntered(tab, tickets) {
  const entered = async () => (await tab.texts(".claims .code")).sort()
  await until(`${tickets.length} tickets`, async () => (await entered()).length >= tickets.length)
  assert.deepEqual(await entered(), tickets)
}

await withSite(process.env.SITE, async (startBrowser, folder) => {
  const register = largeRegister({ oldMonths: 36, unpaidMonths: 1 })
  fs.writeFileSync(`${folder}/large.json`, JSON.stringify({ register }))
  const office = await startBrowser(), tab = await restore(office, `${folder}/large.json`)

  await openDesk(tab)
  await timed("Ten scans", () => tab.type(stack(0)).then(() => seeEntered(tab, stack(0))))
  await openDesk(tab)
  await seeEntered(tab, stack(0))

  const tabs = [tab, await office.openTab()], all = [0, 1, 2].flatMap(stack)
  for (const it of tabs) await openDesk(it)
  await Promise.all(tabs.map((it, at) => it.type(stack(at + 1))))
  for (const it of tabs) await seeEntered(it, all)
  await openDesk(tab)
  await seeEntered(tab, all)

  // A stack that comes at a scanner's speed, straight after an Undo in Workers, undoes no more.
  await tab.type([`${firstSpare}-02`])
  await tab.click("nav a", "Workers")
  await tab.see("New worker")
  await tab.click("[aria-label=Undo]")
  await timed("Ten stray scans", () => tab.type(stack(0)).then(() => tab.see("10 scans were not")))
  await tab.click("nav a", "Desk")
  await seeEntered(tab, all)
  assert.deepEqual(await tab.texts(".refused .code"), stack(0).reverse())
})
